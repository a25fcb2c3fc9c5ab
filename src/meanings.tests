// A choice means on every version, and in the clean copy, what it meant in the bank.
import ./samples { listed, read_checked }

test "an answer's own words aren't relettered" {
  last = each(
    "the response a plant makes to light",
    "A.C.",
    "C and B₁₂",
    "In the secondary response, B cells make antibodies sooner.",
  )
  found = read_checked("1. Which?\na. heat\nb. light\nc. sound\n*d. {last}")
  expect listed(found) == ["heat", "light", "sound", "*{last}"] and found.warnings.is_empty()
}
