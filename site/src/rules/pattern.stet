// The spelling patterns that the page knows.
import json { Json }

// A badge is the few letters that stand for a pattern on its sticker.
pub table Pattern | badge: Str | title: Str {
  doubling        | "pp"       | "Double before an ending"
  drop_e          | "−e"       | "Drop the silent e"
  keep_e          | "+e"       | "Keep the silent e"
  y_to_i          | "y›i"      | "Change y to i"
  just_add        | "+"        | "Just add the ending"
  ai_ay           | "ai"       | "ai or ay"
  ee_ea           | "ea"       | "ee or ea"
  ie_ei           | "ie"       | "ie or ei"
  oa_ow           | "oa"       | "oa or ow"
  oi_oy           | "oi"       | "oi or oy"
  ou_ow           | "ou"       | "ou or ow"
  igh             | "igh"      | "The igh team"
  ck              | "ck"       | "ck after a short vowel"
  tch             | "tch"      | "tch after a short vowel"
  dge             | "dge"      | "dge after a short vowel"
  silent          | "kn"       | "Silent letters"
  le              | "le"       | "The le ending"
  tion            | "tion"     | "The tion ending"
}

pub Pattern is Json

// A tip names no words. Examples come from the bank, where each is checked against its pattern.
pub table tip(pattern: Pattern) -> Str {
  :doubling => "When a word ends in one vowel and one consonant, double the consonant before an ending like -ing, -ed or -er."
  :drop_e   => "When a word ends in a silent e, drop it before an ending that starts with a vowel. Nothing gets doubled."
  :keep_e   => "A silent e stays put before an ending that starts with a consonant, like -ly or -ful."
  :y_to_i   => "When a word ends in a consonant and y, the y turns into i before any ending but -ing."
  :just_add => "If there's no lone consonant to double, no e to drop and no y to change, just add the ending."
  :ai_ay    => "The long a sound is usually ai in the middle of a word, and ay at the end."
  :ee_ea    => "The long e sound often takes two letters, ee or ea. No rule picks between them, so picture the word both ways."
  :ie_ei    => "When it sounds like long e, it's i before e, except after c."
  :oa_ow    => "The long o sound is often oa in the middle of a word, and ow at the end."
  :oi_oy    => "The oy sound is usually oi in the middle of a word, and oy at the end."
  :ou_ow    => "The ow sound is usually ou in the middle of a word. It's ow at the end, or before a last n or l."
  :igh      => "Three letters, igh, can team up to make the long i sound, most often before a t."
  :ck       => "In a short word, the k sound right after a short vowel is ck."
  :tch      => "The ch sound right after a short vowel is usually tch."
  :dge      => "In a short word, the j sound right after a short vowel is dge."
  :silent   => "Some letters are written but not said: the k in kn, the w in wr, and the b in a last mb."
  :le       => "The ul sound at the end of a word is most often le."
  :tion     => "The shun sound at the end of a word is most often tion."
}
