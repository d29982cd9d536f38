test "words go in and come out at the caret" {
  var draft = Draft([:o, :crow])
  draft.place_caret(1)
  draft.add(:elegant)
  draft.add(:peerless)
  expect draft.words() == [:o, :elegant, :peerless, :crow]
  draft.erase()
  expect draft.words() == [:o, :elegant, :crow] and draft.caret == 2
}

test "the caret stops at the ends, and there's nothing to erase at the start" {
  var draft = Draft([:o, :crow])
  draft.place_caret(3)
  expect draft.caret == 2
  draft.place_caret(-1)
  draft.erase()
  expect draft.words() == [:o, :crow] and draft.caret == 0
}

test "the caret keeps its place when a tile is removed on either side of it" {
  var draft = Draft([:o, :elegant, :crow, :duchess])
  draft.place_caret(2)
  draft.remove(2)
  draft.remove(0)
  expect draft.words() == [:elegant, :duchess] and draft.caret == 1
}

test "a selected tile is replaced once, and not at all if the caret has moved" {
  var draft = Draft([:o, :honey, :crow])
  draft.select(1)
  draft.add(:elegant)
  draft.add(:peerless)
  expect draft.words() == [:o, :elegant, :peerless, :crow]
  draft.select(3)
  draft.place_caret(4)
  draft.add(:duchess)
  expect draft.words() == [:o, :elegant, :peerless, :crow, :duchess]
}

test "of two tiles with the same word, the one that's dragged is the one that moves" {
  var draft = Draft([:far, :o, :far, :crow])
  draft.move(draft.tiles[2].id, 3)
  expect draft.words() == [:far, :o, :crow, :far]
}

test "a second mumble isn't added on either side of the first, but can take its place" {
  var draft = Draft([:o, :mumble, :crow, :mumble])
  for caret in 0..=3 {
    draft.place_caret(caret)
    draft.add(:mumble)
    expect draft.words() == [:o, :mumble, :crow] and draft.caret == caret
  }

  draft.select(0)
  expect not draft.has_room_for(:mumble)
  draft.select(1)
  draft.add(:mumble)
  expect draft.words() == [:o, :mumble, :crow] and not draft.is_replacing
  draft.erase()
  expect draft.has_room_for(:mumble)
}
