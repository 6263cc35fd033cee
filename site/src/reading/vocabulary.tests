const rises = """
  above accelerated advanced climbed climbing expanded expansion gain gained grew grow growing grown
  grows growth higher increase increased increasing jump jumped leapt rise risen rises rising
  rocketed rose soared spiked surged up widened
  """
const falls = """
  below compressed contracted contraction decline declined declining decrease decreased decreasing
  dipped dived down drop dropped dropping eased fall fallen falling falls fell lower narrowed
  plummeted plunged reduction retreated sank shrank shrink shrinks shrunk slid slipped slowed
  slumped tumbled
  """

fn words_for(direction: Direction) -> Text {
  meanings.keys()
    .filter(word => meanings[word] is :direction(wording) and wording.direction == direction)
    .sorted()
    .join(" ")
}

test "each direction word points the way that it should" {
  expect words_for(:rise) == rises.words().list().join(" ")
  expect words_for(:fall) == falls.words().list().join(" ")
}
