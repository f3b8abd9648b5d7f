// Word sums, such as hop + ing = hopping, and the rule for joining their two parts.
import ./pattern { Pattern }

pub type Join = plain | doubled | e_dropped | y_changed

pub data Sum { root: Text, ending: Text, join: Join }

// This is none if the root can't be joined in that way, as when it has no e to drop.
pub fn joined(root: Str, ending: Str, join: Join) -> Text? {
  match join {
    :plain => "{root}{ending}"
    :doubled => "{root}{root.last_bytes(1)}{ending}"
    :e_dropped => "{try root.strip_suffix("e")}{ending}"
    :y_changed => "{try root.strip_suffix("y")}i{ending}"
  }
}

// The pattern that a child who knew the tips would use, whether or not English agrees.
pub fn Sum.pattern(self) -> Pattern {
  starts_with_vowel = outline(@ending).starts_with("V") or @ending == "y"
  if @root.ends_with("e") and not @root.ends_with("ee") {
    return if starts_with_vowel { :drop_e } else { :keep_e }
  }

  if outline(@root).ends_with("Cy") and not @ending.starts_with("i") { return :y_to_i }
  if ends_in_lone_consonant(@root) and starts_with_vowel { :doubling } else { :just_add }
}

table join_for(pattern: Pattern) -> Join {
  :doubling => :doubled
  :drop_e   => :e_dropped
  :y_to_i   => :y_changed
  else      => :plain
}

// An exception is any sum that the tips would get wrong, so there's no list of them to fall behind.
pub fn Sum.is_exception(self) -> Bool { @join != join_for(@pattern()) }

// Whether it ends in just one vowel and then just one consonant.
pub fn ends_in_lone_consonant(letters: Str) -> Bool {
  shape = outline(letters)
  shape.ends_with("VC") and not shape.ends_with("VVC")
}

// Writes V for a vowel and C for a consonant. The letters w and y can be either, so they stay.
pub fn outline(letters: Str) -> Text {
  letters.replace("qu", "q").char_list().map(outline_letter).join("")
}

table outline_letter(letter: Char) -> Str {
  'a' or 'e' or 'i' or 'o' or 'u' => "V"
  'w'                             => "w"
  'y'                             => "y"
  else                            => "C"
}
