page,surname,name,relation,sex,age,occupation,birthplace
f003,Hughes,Arthur,Head,M,41,Butcher,Durham
f003,Hughes,Hannah,Wife,F,38,,Durham
f003,Hughes,Edward,Son,M,5,Scholar,Durham
f003,Hall,Arthur,Head,M,50,Labourer,Wales
f003,Hall,Louisa,Wife,F,47,,Wales
f003,Hall,Clara,Daughter,F,?,Scholar,Wales
f003,Hall,John,Son,M,10,Scholar,Wales
f003,Hall,Eliza,Daughter,F,9,Scholar,Wales
f003,Hall,Edward,,Son,M,6,Scholar,Wales
f003,Ha?,Samuel,Son,M,3,,Wales
f003,Marsh,Edward,Head,M,59,Carter,Wales
f003,Marsh,Ruth,Wife,F,56,,Wales
f003,Marsh,Susan,Daughter,F,14,Scholar,Wales
f003,Marsh,John,Son,M,13,Scholar,Wales
f003,Marsh,Thomas,Son,M,11,Scholar,Wales
f003,Barnes,Thomas,Head,M,59,Plumber,Durham
f003,[end]
f004,Hughes,Walter,Head,M,42,Miner,Suffolk
f004,Hughes,Mary,Wife,F,39,,Suffolk
f004,Hughes,Susan,Daughter,F,13,Scholar,Suffolk
f004,Hughes,Louisa,Daughter,F,12,Scholar,Suffolk
f004,Hughes,Thomas,,Son,M,7,Scholar,Suffolk
f004,Hughes,Arthur,Son,M,3,,Suffolk
f004,Bunce,Arthur,,Head,M,38,Plumber,Devon
f004,Bunce,Maud,Wife,F,35,,Devon
f004,Bunce,Edward,,Son,M,8,Scholar,Devon
f004,Bunce,Louisa,Daughter,F,5,Scholar,Devon
f004,Bunce,Walter,Son,M,?,,Devon
f004,Carter,Thomas,Head,M,54,Mason,Kent
f004,Carter,Mary,Wife,F,51,,Kent
f004,Carter,Reuben,Son,M,8,Scholar,Kent
f004,Carter,Edward,Son,M,6,Scholar,Kent
f004,Marsh,Walter,Head,M,40,Groom,Durham
f004,[end]
f005,Hall,Hugh,Head,M,59,Miner,Sussex
f005,Hall,Susan,Wife,F,56,,Sussex
f005,Hall,John,Son,M,13,Scholar,Sussex
f005,Hall,Clara,Daughter,F,12,Scholar,Sussex
f005,Hall,Samuel,Son,M,6,Scholar,Sussex
f005,Hall,Louisa,Daughter,F,5,Scholar,Sussex
f005,Hall,Maud,,Daughter,F,4,,Sussex
f005,Munro,John,Head,M,41,Miner,Kent
f005,Munro,Louisa,Wife,F,?,,Kent
f005,Munro,Clara,Daughter,F,12,Scholar,Kent
f005,Munro,Hannah,Daughter,F,6,Scholar,Kent
f005,Carter,Hugh,Head,M,42,Labourer,Wales
f005,Carter,Mary,Wife,F,39,,Wales
f005,Carter,Thomas,Son,M,14,Scholar,Wales
f005,Carter,John,Son,M,13,Scholar,Wales
f005,Carter,Edward,Son,M,10,Scholar,Wales
f005,[end]
f007,Carter,Hugh,Head,M,41,Plumber,Devon
f007,Carter,Mory,Wife,F,38,,Devon
f007,Carter,Eliza,Daughter,F,12,Scholar,Devon
f007,Carter,John,Son,M,8,Scholar,Devon
f007,Carter,Clara,Daughter,F,6,Scholar,Devon
f007,Carter,Edward,Son,M,4,,Devon
f007,Carter,Honnah,Daughter,F,3,,Devon
f007,Clark,Reuben,Head,M,53,Butcher,Wales
f007,Clark,Maud,Wife,F,50,,Wales
f007,Hall,Reuben,Head,M,58,Plumber,Devon
f007,Hall,Maud,Wife,F,55,,Devon
f007,Bunce,Hugh,Head,M,39,Carter,Sussex
f007,Bunce,Maud,Wife,F,36,,Sussex
f007,Bunce,Edward,Son,M,5,Scholar,Sussex
f007,Bunce,Samuel,Son,M,3,,Sussex
f007,Bunce,Reuben,Son,M,2,,Sussex
f007,[end]
