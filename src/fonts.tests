// The room that words take in DejaVu Sans or Liberation Sans, whichever needs more.

const letters = " (),./:=?·×–’→0123456789ABCDEFGHIJKLMNOPQRSTUVWXYZØabcdefghijklmnopqrstuvwxyz"

// How far each of those letters advances, in hundredths of the type's size, from the fonts' files.
const regular_widths: List<Int> = [
  32, 40, 40, 32, 32, 34, 34, 84, 56, 32, 84, 56, 32, 100, 64, 64, 64, 64, 64, 64, 64, 64, 64, 64,
  69, 69, 73, 78, 67, 62, 78, 76, 30, 50, 67, 56, 87, 75, 79, 67, 79, 73, 67, 62, 74, 69, 99, 69,
  67, 69, 79, 62, 64, 55, 64, 62, 36, 64, 64, 28, 28, 58, 28, 98, 64, 62, 64, 64, 42, 53, 40, 64,
  60, 82, 60, 60, 53,
]

const bold_widths: List<Int> = [
  35, 46, 46, 38, 38, 37, 40, 84, 62, 38, 84, 56, 38, 100, 70, 70, 70, 70, 70, 70, 70, 70, 70, 70,
  78, 77, 74, 84, 69, 69, 83, 84, 38, 56, 78, 64, 100, 84, 86, 74, 86, 78, 73, 69, 82, 78, 111,
  78, 73, 73, 86, 68, 72, 60, 72, 68, 44, 72, 72, 35, 35, 67, 35, 105, 72, 69, 72, 72, 50, 60, 48,
  72, 66, 93, 65, 66, 59,
]

// These are all in parts of the type's size.
pub fn width(words: Str, is_bold: Bool) -> F64 {
  known = letters.char_list()
  hundredths = words.char_list().sum(letter => {
    at = known.find(letter) else panic("a letter hasn't been measured")
    if is_bold { bold_widths[at] } else { regular_widths[at] }
  })

  F64(hundredths) / 100
}

pub const above_baseline = 0.78

pub fn below_baseline(words: Str) -> F64 {
  if words.bytes.any(letter => "(),/JQgjpqy".has(letter)) { 0.24 } else { 0.04 }
}
