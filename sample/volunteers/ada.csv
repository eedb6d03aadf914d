page,surname,name,relation,sex,age,occupation,birthplace
f001,Carter,Thomas,Head,M,50,Carter,Durham
f001,Carter,Louisa,Wife,F,47,,Durham
f001,Carter,Elizo,Daughter,F,6,Scholar,Durham
f001,Carter,Reuben,Son,M,2,,Durham
f001,Munro,Edward,Head,M,51,Groom,Durham
f001,Munro,Maud,Wife,F,48,,Durham
f001,Munro,Arthur,Son,M,9,Scholar,Durham
f001,Munro,Hannah,Daughter,F,3,,Durham
f001,Dunn,Reuben,Head,M,46,Carter,Devon
f001,Dunn,Louisa,Wife,F,43,,Devon
f001,Dunn,Hugh,Son,M,9,Scholar,Devon
f001,Dunn,Walter,Son,M,8,Scholar,Devon
f001,Dunn,Hannah,Daughter,F,5,Scholar,Devon
f001,Dunn,Thomos,Son,M,1,,Devon
f001,Barnes,John,Head,M,52,Plumber,Wales
f001,Barnes,Eliza,Wife,F,49,,Wales
f001,[end]
f002,Hall,John,Head,M,48,Miner,Wales
f002,Hall,Mary,Wife,F,45,,Wales
f002,Hall,Eliza,Daughter,F,7,Scholar,Wales
f002,Hall,Reuben,Son,M,6,Scholar,Wales
f002,Barnes,Samuel,Head,M,51,Miner,Kent
f002,Barnes,Hannah,Wife,F,48,,Kent
f002,Barnes,Hugh,Son,M,2,,Kent
f002,Munro,Samuel,Head,M,36,Groom,Kent
f002,Munro,Eliza,Wife,F,33,,Kent
f002,Munro,Susan,Daughter,F,6,Scholar,Kent
f002,Munro,Louisa,Daughter,F,3,,Kent
f002,Hughes,Walter,Head,M,45,Plumber,Durham
f002,Hughes,Hannah,Wife,F,42,,Durham
f002,Hughes,Louisa,Daughter,F,10,Scholar,Durham
f002,Hughes,Samuel,Son,M,8,Scholar,Durham
f002,Hughes,Ruth,Daughter,F,3,,Durham
f002,[end]
f003,Hughes,Arthur,Head,M,41,Butcher,Durham
f003,Hughes,Hannah,Wife,F,38,,Durham
f003,Hughes,Edward,Son,M,5,Scholar,Durham
f003,Hall,Arthur,Head,M,50,Labourer,Wales
f003,Hall,Louisa,Wife,F,47,,Wales
f003,Hall,Clara,Daughter,F,11,Scholar,Wales
f003,Hall,John,Son,M,10,Scholar,Wales
f003,Hall,Eliza,Daughter,F,9,Scholar,Wales
f003,Hall,Edward,Son,M,6,Scholar,Wales
f003,Hall,Samuel,Son,M,3,,Wales
f003,Marsh,Edward,Head,M,59,Carter,Wales
f003,Marsh,Ruth,Wife,F,56,,Wales
f003,Marsh,Susan,Daughter,F,14,Scholar,Wales
f003,Marsh,John,Son,M,13,Scholar,Wales
f003,Marsh,Thomas,Son,M,11,Scholar,Wales
f003,Barnes,Thomas,Head,M,59,Plumber,Durham
f003,[end]
f006,Barnes,Walter,Head,M,36,Butcher,Sussex
f006,Barnes,Clara,Wife,F,33,,Sussex
f006,Barnes,Reuben,Son,M,12,Scholar,Sussex
f006,Barnes,Hannah,Daughter,F,11,Scholar,Sussex
f006,Barnes,Ruth,Daughter,F,10,Scholar,Sussex
f006,Barnes,Eliza,Daughter,F,3,,Sussex
f006,Barnes,John,Son,M,1,,Sussex
f006,Marsh,Edward,Head,M,60,Groom,Suffolk
f006,Marsh,Louisa,Wife,F,57,,Suffolk
f006,Munro,Walter,Head,M,47,Butcher,Devon
f006,Munro,Susan,Wife,F,44,,Devon
f006,Munro,Arthur,Son,M,13,Scholar,Devon
f006,Munro,Maud,Daughter,F,10,Scholar,Devon
f006,Munro,Mary,Daughter,F,4,,Devon
f006,Palmer,Thomas,Head,M,42,Carter,Devon
f006,Palmer,Ruth,Wife,F,39,,Devon
f006,[end]
f007,Carter,Hugh,Head,M,41,Plumber,Devon
f007,Carter,Mary,Wife,F,38,,Devon
f007,Carter,Eliza,Daughter,F,12,Scholar,Devon
f007,Carter,John,Son,M,8,Scholar,Devon
f007,Carter,Clara,Daughter,F,6,Scholar,Devon
f007,Carter,Edward,Son,M,4,,Devon
f007,Carter,Hannah,Daughter,F,3,,Devon
f007,Clark,Reuben,Head,M,53,Butcher,Wales
f007,Clark,Moud,Wife,F,50,,Wales
f007,Hall,Reuben,Head,M,58,Plumber,Devon
f007,Hall,Maud,Wife,F,55,,Devon
f007,Bunce,Hugh,Head,M,39,Carter,Sussex
f007,Bunce,Maud,Wife,F,36,,Sussex
f007,Bunce,Edward,Son,M,5,Scholar,Sussex
f007,Bunce,Samu?,Son,M,3,,Sussex
f007,Bunce,Reuben,Son,M,2,,Sussex
f007,[end]
