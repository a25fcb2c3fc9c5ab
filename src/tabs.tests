// Columns stay apart, however they're spaced.
import ./samples { listed, read_checked }

test "two columns of choices that are typed with tabs are four choices" {
  expect listed(read_checked("1. Which is a liquid?\na. gold\tc. lead\nb. iron\td. mercury*"))
    == ["gold", "iron", "lead", "*mercury"]
  expect listed(read_checked("1. Which is a gas?\na. oxygen*\tc. copper\nb. iron\td. zinc"))
    == ["*oxygen", "iron", "copper", "zinc"]
}
