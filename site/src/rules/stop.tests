const pepper = Dog { name: "Pepper", reason: "sore wrist" }

test "a team leaves with the dogs that it didn't drop, and no other number" {
  var stop = Stop(100, 14)
  stop.drop_dog(pepper)
  expect stop.leave(Departure { at: 130, dogs: 14 }) fails Refusal.miscount(13, 14)
  expect stop.leave(Departure { at: 130, dogs: 12 }) fails Refusal.miscount(13, 12)
  stop.leave(Departure { at: 130, dogs: 13 })
  expect not stop.is_open()
}

test "a team can leave in the minute that it came, but not before, and only once" {
  var stop = Stop(100, 14)
  expect stop.leave(Departure { at: 99, dogs: 14 }) fails Refusal.out_before_in
  stop.leave(Departure { at: 100, dogs: 14 })
  expect stop.leave(Departure { at: 101, dogs: 14 }) fails Refusal.already_left
  expect stop.drop_dog(pepper) fails Refusal.already_left
}

test "a team's last dog can't be dropped" {
  var stop = Stop(100, 2)
  stop.drop_dog(pepper)
  expect stop.drop_dog(pepper) fails Refusal.no_dogs_left
}

test "a correction has to add up too" {
  var stop = Stop(100, 14)
  stop.leave(Departure { at: 130, dogs: 14 })
  expect stop.correct(100, 14, [pepper], stop.departure) fails Refusal.miscount(13, 14)
  expect stop.correct(131, 14, [], stop.departure) fails Refusal.out_before_in
  expect stop.correct(100, 1, [pepper], none) fails Refusal.no_dogs_left
  stop.correct(90, 14, [pepper], Departure { at: 130, dogs: 13 })
  expect stop.dogs_in_team() == 13
}

test "saved text in which a dog has gone missing can't be read" {
  saved = `{"arrived_at":1,"dogs_in":14,"departure":{"at":2,"dogs":14}}`
  expect json.try_decode<Stop>(saved) is not none
  expect json.try_decode<Stop>(saved.replace(`"dogs":14`, `"dogs":13`)) is none
}
