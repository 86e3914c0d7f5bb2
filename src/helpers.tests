import ./reading { Reading }

// Reads results that are separated by spaces, as in "<1 2 3".
pub fn series(text: Str) -> List<Reading> {
  text.words().map(word => reading.parse(word) else panic("{word} isn't a reading"))
}

// A reading with few possible values, so that generated series have many ties.
pub data Small { value: SmallValue, is_detected: Bool }
pub type SmallValue = Int where 1 <= it <= 5

pub fn Small.reading(self) -> Reading {
  if @is_detected { :detected(F64(@value)) } else { :below(F64(@value)) }
}
