page,surname,name,relation,sex,age,occupation,birthplace
f001,Carter,Thomas,Head,M,50,Carter,Durham
f001,Carter,Louisa,Wife,F,47,,Durham
f001,Carter,Eliza,Daughter,F,6,Scholar,Durham
f001,Carter,Reuben,Son,M,2,,Durham
f001,Mnnro,Edward,Head,M,51,Groom,Durham
f001,Munro,Maud,Wife,F,48,,Durham
f001,Munro,Arthur,Son,M,9,Scholar,Durham
f001,Munro,Honnah,Daughter,F,3,,Durham
f001,Dunn,Reuben,Head,M,46,Carter,Devon
f001,Dunn,Louisa,Wife,F,43,,Devon
f001,Dunn,Hugh,Son,M,9,Scholar,Devon
f001,Dunn,Walter,Son,M,?,Scholar,Devon
f001,Dunn,Honnah,Daughter,F,5,Scholar,Devon
f001,Dunn,Thomas,Son,M,1,,Devon
f001,Barnes,John,Head,M,52,Plumber,Wales
f001,Barnes,Eliza,Wife,F,49,,Wales
f001,[end]
f004,Hughes,Walter,Head,M,42,Miner,Suffolk
f004,Hughes,Mary,Wife,F,39,,Suffolk
f004,Hughes,Susan,Daughter,F,13,Scholar,Suffolk
f004,Hughes,Louisa,Daughter,F,12,Scholar,Suffolk
f004,Hughes,Thomas,Son,M,7,Scholar,Suffolk
f004,Hughes,Arthur,Son,M,3,,Suffolk
f004,Bunce,Arthur,Head,M,38,Plumber,Devon
f004,Bunce,Maud,Wife,F,35,,Devon
f004,Bunce,Edward,Son,M,8,Scholar,Devon
f004,Bunce,Louiso,Daughter,F,5,Scholar,Devon
f004,Bunce,Walter,Son,M,3,,Devon
f004,Carter,Thomas,Head,M,54,Mason,Kent
f004,Carter,Ma?,Wife,F,51,,Kent
f004,Carter,Reuben,Son,M,8,Scholar,Kent
f004,Carter,Edwa?,Son,M,6,Scholar,Kent
f004,Marsh,Walter,Head,M,40,Groom,Durham
f004,[end]
f006,Barnes,Walter,Head,M,36,Butcher,Sussex
f006,Barnes,Clara,Wife,F,33,,Sussex
f006,Barnes,Reuben,Son,M,12,Scholar,Sussex
f006,Barnes,Hannah,Daughter,F,11,Scholar,Sussex
f006,Barnes,Ruth,Daughter,F,10,Scholar,Sussex
f006,Barnes,Eliza,Daughter,F,3,,Sussex
f006,Barnes,John,Son,M,1,,Sussex
f006,Marsh,Edward,Head,M,60,Groom,Suffolk
f006,Marsh,Louisa,Wife,F,57,,Suffolk
f006,Munro,Walter,Head,M,?,Butcher,Devon
f006,Munro,Susan,Wife,F,44,,Devon
f006,Munro,Arthur,Son,M,13,Scholar,Devon
f006,Munro,Maud,Daughter,F,10,Scholar,Devon
f006,Munro,Mary,Daughter,F,4,,Devon
f006,Palmer,Thomas,Head,M,42,Carter,Devon
f006,Palmer,Ruth,Wife,F,39,,Devon
f006,[end]
f008,Clark,Samuel,Head,M,40,Groom,Wales
f008,Clark,Eliza,Wife,F,37,,Wales
f008,Clark,Arthur,Son,M,14,Scholar,Wales
f008,Clark,Thomas,Son,M,12,Scholar,Wales
f008,Clark,Hannah,Daughter,F,10,Scholar,Wales
f008,Clark,Louisa,Daughter,F,3,,Wales
f008,Bnnce,John,Head,M,41,Labourer,Wales
f008,Bunce,Hannah,Wife,F,38,,Wales
f008,Bunce,Louisa,Daughter,F,10,Scholar,Wales
f008,Bunce,Maud,Daughter,F,7,Scholar,Wales
f008,Bunce,Samuel,Son,M,3,,Wales
f008,Bnnce,Ruth,Daughter,F,1,,Wales
f008,Carter,Samuel,Head,M,36,Plumber,Sussex
f008,Carter,Louisa,Wife,F,33,,Sussex
f008,Carter,Hannah,Daughter,F,10,Scholar,Sussex
f008,Carter,Walter,Son,M,8,Scholar,Sussex
f008,[end]
