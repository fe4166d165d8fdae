import ./week { Day }

test "the briefing has each traveler's numbers, and only the clashes that matter today" {
  expect today(:weekday(:wednesday)).join("\n") == """
    WEDNESDAY. Ada has brought her bicycle, and Zeke has never held a paddle. The
    raft has 3 spaces.

                kg  landing  ashore by
      Ada       60       11         13  paddles 70 kg a block, walks back 2
        bike    20       11         13  Ada's bicycle, takes 2 spaces
      Omar      90        8         13  paddles 60 kg a block, walks back 5
        gymbag  20        8         13  Omar's dry bag of gym clothes
        dog     35        8         13  Omar's dog
      Zeke      80        3          4  can't paddle, walks back 1

    - Without Omar, the dog would chase Zeke into the river.
    """
}

test "everything fits in 80 columns" {
  expect (welcome() + help() + today(:weekday(each(Day.all)))).all(line => line.size < 80)
}
