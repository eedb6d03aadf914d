page,surname,name,relation,sex,age,occupation,birthplace
f002,Hall,John,Head,M,48,Miner,Wales
f002,Hall,Mary,Wife,F,45,,Wales
f002,Hall,Eliza,Daughter,F,7,Scholar,Wales
f002,Hall,Reuben,Son,M,6,Scholar,Wales
f002,Barnes,Samuel,Head,M,51,Miner,Kent
f002,Barnes,Hannah,Wife,F,48,,Kent
f002,Barnes,Hugh,Son,M,2,,Kent
f002,Munro,Samuel,Head,M,36,Groom,Kent
f002,Munro,Eliza,Wife,F,33,,Kent
f002,Munro,Susan,Daughter,F,6,Scholar,Kent
f002,Munro,Louisa,Daughter,F,3,,Kent
f002,Hughes,Walter,Head,M,45,Plumber,Durham
f002,Hughes,Hannah,Wife,F,42,,Durham
f002,Hughes,Louisa,Daughter,F,10,Scholar,Durham
f002,Hughes,Samuel,Son,M,8,Scholar,Durham
f002,Hughes,Ruth,Daughter,F,3,,Durham
f002,[end]
f005,Hall,Hugh,Head,M,59,Miner,Sussex
f005,Hall,Susan,Wife,F,56,,Sussex
f005,Hall,John,Son,M,13,Scholar,Sussex
f005,Hall,Clara,Daughter,F,12,Scholar,Sussex
f005,Hall,Samuel,Son,M,6,Scholar,Sussex
f005,Hall,Louisa,Daughter,F,5,Scholar,Sussex
f005,Hall,Maud,Daughter,F,4,,Sussex
f005,Munro,John,Head,M,41,Miner,Kent
f005,Munro,Louisa,Wife,F,38,,Kent
f005,Munro,Clara,Daughter,F,12,Scholar,Kent
f005,Munro,Hannah,Daughter,F,6,Scholar,Kent
f005,Carter,Hugh,Head,M,42,Labourer,Wales
f005,Carter,Mary,Wife,F,39,,Wales
f005,Carter,Thomas,Son,M,14,Scholar,Wales
f005,Carter,John,Son,M,13,Scholar,Wales
f005,Carter,Edward,Son,M,10,Scholar,Wales
f005,[end]
f008,Clark,Samuel,Head,M,40,Groom,Wales
f008,Clark,Eliza,Wife,F,37,,Wales
f008,Clark,Arthur,Son,M,14,Scholar,Wales
f008,Clark,Thomas,Son,M,12,Scholar,Wales
f008,Clark,Hannah,Daughter,F,10,Scholar,Wales
f008,Clark,Louisa,Daughter,F,3,,Wales
f008,Bunce,John,Head,M,41,Labourer,Wales
f008,Bunce,Hannah,Wife,F,38,,Wales
f008,Bunce,Louisa,Daughter,F,10,Scholar,Wales
f008,Bunce,Maud,Daughter,F,7,Scholar,Wales
f008,Bunce,Samuel,Son,M,3,,Wales
f008,Bunce,Ruth,Daughter,F,1,,Wales
f008,Carter,Samuel,Head,M,36,Plumber,Sussex
f008,Carter,Louisa,Wife,F,33,,Sussex
f008,Carter,Hannah,Daughter,F,10,Scholar,Sussex
f008,Carter,Walter,Son,M,8,Scholar,Sussex
f008,[end]
