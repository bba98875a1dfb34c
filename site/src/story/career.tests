import ./playing { last_take, next_careers, random_career, random_stages, sound_of }

// Returns the labels of the choices that sound like the take before, or like an earlier choice.
fn repeated_choices(seed: Int) -> List<Text> {
  var repeated = List<Text>()
  for before in random_stages(seed) {
    var sounds = [sound_of(before.song, before.latest())].list()
    for after in next_careers(before) {
      made = last_take(after)
      sound = sound_of(after.song, made.group)
      if sounds.has(sound) { repeated.push("{made.chapter.name}: {made.choice.label}") }
      sounds.push(sound)
    }
  }

  repeated
}

test "no choice sounds like the performance before, or like another in its scene" {
  set_time_limit(120s)
  expect repeated_choices(each(0..120)) == []
}

test "a choice that doesn't exist ends the replay" {
  expect Career(1, [0, 1, 7, 0]).takes.size == 2
  expect Career(1, [-1]).takes.is_empty()
}

test "nobody has two speeches in a scene, and no two choices have one label" (seed: u16) {
  career = random_career(seed)
  for chapter in Chapter.all {
    scene = chapter.scene_for(career.song, career.group_before(chapter))
    expect Set.of(scene.speeches.map(speech => speech.seat)).size == scene.speeches.size
    expect Set.of(scene.choices.map(choice => choice.label)).size == scene.choices.size
  }
}

test "the reunion is for those whose goodwill lasted, whenever they left" (seed: u16) {
  career = random_career(seed)
  (before, concert) = (career.group_after(9), career.group_after(11))
  for seat in 0..5 {
    if before.singers[seat].goodwill >= 3 { expect concert.is_present(seat) }
    if before.singers[seat].goodwill == 0 { expect not concert.is_present(seat) }
  }

  expect concert.present().size <= before.singers.count(singer => singer.goodwill >= 3) + 1
}

test "if nobody comes, the curtain can still go up" {
  var career = Career(1, [0; 10])
  for edit singer in career.takes[9].group.singers { singer.absence = "let the phone ring" }
  expect not career.decide(1) and career.decide(0)
  expect career.next_chapter() is none and not career.decide(0)
}
