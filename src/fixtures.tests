// Short ways to write test data.
import ./entry { Entry, Row }

pub fn row(line: Str) -> Row { line.split(',').map(cell => Entry(cell)) }

// Neighbors on this page are much alike, as they are in a real household.
pub const household: List<Text> = [
  "Turner,John,Head,41,Miner,Kent",
  "Turner,Hannah,Wife,38,,Kent",
  "Turner,Samuel,Son,12,Scholar,Kent",
  "Turner,Daniel,Son,12,Scholar,Kent",
  "Turner,Susan,Daughter,7,Scholar,Kent",
  "Bunce,Edward,Head,67,Carter,Devon",
  "Bunce,Louisa,Wife,61,Laundress,Essex",
]
