// Puts a bar between the words.
fn barred(text: [u8]) -> Text { split(text).map(word => word.utf8_lossy()).join("|") }

test "a run of letters, numbers or punctuation takes one space before it" {
  expect barred("he saw <p> a1 12.5%") == "he| saw| <|p|>| a|1| 12|.|5|%"
  expect split("").is_empty()
}

test "a contraction is a word only in lower case, and where a word begins" {
  expect barred("it's don't we're I've I'm he'll she'd")
    == "it|'s| don|'t| we|'re| I|'ve| I|'m| he|'ll| she|'d"
  expect barred("IT'S 'tis a'llama!'s a'l’s'") == "IT|'|S| '|tis| a|'ll|ama|!'|s| a|'|l|’|s|'"
}

test "white space leaves its last character for what follows, but not at the end" {
  expect barred("a   b  c") == "a|  | b| | c"
  expect barred("a\n\n\nb\tc \nd\r\n e") == "a|\n\n|\n|b|\t|c| |\n|d|\r\n| e"
  ending = each(" ", "  ", " \n", "\n\n ")
  expect barred("a{ending}") == "a|{ending}"
}

test "letters, numbers and white space are Unicode's" {
  expect barred("café日本ʰ 1²Ⅷ٣x") == "café日本ʰ| 1²Ⅷ٣|x"
  expect barred("a\u{a0}b\u{3000}\u{85}\u{2028}c") == "a|\u{a0}|b|\u{3000}\u{85}|\u{2028}|c"
  expect barred("\u{feff}e\u{301}\u{1c}\u{200b}!") == "\u{feff}|e|\u{301}\u{1c}\u{200b}!"
}

test "a byte that isn't UTF-8 is punctuation" {
  expect barred(concat(["caf", [0xe9], "! ", [0xff, 0xc3], "é", [0xe6, 0x97]]))
    == "caf|\u{fffd}!| \u{fffd}\u{fffd}|é|\u{fffd}"
}
