test "spaces around a name and a question are dropped, and don't count" {
  expect Heading.typed(" Felt, and walls\u{a0}", "\t Why? ", 120)
    == Heading { name: "Felt, and walls", question: "Why?", walk: 120 }

  letter = each("W", "é", "🐜")
  (name, question) = (letter.repeat(30), letter.repeat(100))
  expect Heading.typed(" {name} ", " {question} ", 40) == Heading { name, question, walk: 40 }
  expect Heading.typed(name + letter, "", 40) fails Refusal.long_name
  expect Heading.typed(name, question + letter, 40) fails Refusal.long_question
}

test "no lesson is saved without a name, or under one that the list has for itself" {
  expect Heading.typed(each("", "   ", "\u{3000}"), "", 200) fails Refusal.no_name
  expect Heading.typed(each("Your own", " YOUR  OWN"), "", 200) fails Refusal.own
  expect Heading.typed(unicode.lower(each(Scene.all).title), "", 200) fails Refusal.ready_made
}

expect key_of("Été") == key_of("ÉTÉ") and key_of("Été") != key_of("Ete")
