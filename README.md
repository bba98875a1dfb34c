# Who Sings the Top Line

You manage five singers from 1962 to 1982, and they only ever have one hit. In eleven backstage
scenes you decide who gets the lead, the credit and the apology. After each one they sing the song
again, and you hear what you did, or on rare occasions are told that there's nothing to hear. The
last performance is a reunion of whoever still answers your call, with liner notes on all that has
changed since the record.

The song and the singers are made up for each new group, and every sound is synthesized in the page.
It's written in Stet, whose pages are experimental. It has only been tried in Chromium.

    stet run --watch    # serves it at http://127.0.0.1:8080
    stet prove
    stet test --scripts # the page's tests need Chromium, and the scripts in test/ Python too
    slow/night_bus.sh   # a quarter of an hour more, after a change to the scenes or the arranging
    stet release        # writes the site to site/dist

## Playing

Press **Begin**, read the scene, and choose. Then listen for these:

| When | You hear |
|-|-|
| The top line changes hands | The same tune, in the key that suits the new voice |
| Two singers are friends | One sings the other's words and rhythm, as close by as their range allows |
| A rival has the tune or the line's answer | A late, quiet hum |
| A backing singer is ambitious | A run over each long note |
| Someone has gone | Another voice on their part, or a gap. Each backing part has one bar to itself, its *answer*, and a lost answer leaves only the drummer |
| The years pass | Lower keys, slower vibrato, and parts that slip out of reach |

**Sound check**, beside the latest performance, lets you change its key and name a singer for any
backing part. **Same as last time**, inside it, asks again for what you asked before. **Compare**,
under the picture of the notes, plays a line twice so that you can hear what has changed.

The records along the top replay any earlier year, and **Decide again** goes back to that scene. The
headphones on a singer's card turn the others down. A career is saved in the browser. You can
download any performance as a WAV file, or copy a link to it, which leaves the listener's own career
alone. What they decide in a linked career is kept in its address, and Back returns to it. If
another tab has moved a career on, a press that was meant for the old one changes nothing. Sound
needs https or localhost, and elsewhere the page says that the singers are miming.

## The rules

The brief left the details open, so these are the ones that have been settled.

- **Range.** A voice starts with 22 semitones. It loses one at the top every four years, gains one
  at the bottom every ten, and can lose up to four more to overwork. Range holds for the written
  note. The sound scoops up from 0.6 of a semitone below, and its vibrato reaches 0.4 either way, so
  at the edge of a range it strays by that much.
- **Covering.** A singer can take a backing part if their range spans nine semitones of it. They
  won't if its owner is a rival, or if they're sulking, at one heart or none. The ambitious will take
  a vacant top line from anyone. Idle singers are asked first, and an inner harmony is given up only
  for the tune, the bass, or the line's answer. Among those asked, a friend of the owner comes first,
  and then whoever has most of the part's notes.
- **Goodwill** runs from no hearts to six. At none a singer walks out, though never on a trio. Three
  hearts bring them to the reunion. With one or two they need your last apology, and with none they
  don't pick up. No career needs to reach a reunion that nobody attends. Only one whose sound checks
  have cost hearts can.
- **Hints.** A hint warns of a walk-out just when its choice causes one, and names whoever walks
  out. Neither it nor the outcome then gives them a place in the performance. A departure that's
  written into the choice needs no "will walk out". Only an ambitious singer is said to show off.
- **Losing the bridge.** A hint says "Eugene loses the bridge." just when a soloist who wasn't the
  lead is still there after that choice, and no longer sings it. A stand-in counts as the lead. It
  comes last in the hint, before any warning of a walk-out. Unless another soloist takes the bridge
  over, the liner note gives the cause: it was offered to someone who's gone, or has the top line.
- **Stand-ins.** Someone who's covering the top line has it until a singer with a better right wants
  it, or they're no longer willing. So one who starts sulking gives it up, even if nobody takes it,
  unless they're ambitious. If you say that they keep the lead, and they'd have lost it, it becomes
  their own.
- **Unheard decisions.** A decision is *unheard* if its performance has the notes and the tempo that
  the group would have given as its scene opened, with no sound check on either side. No choice in
  1967 is. Where the lead's apology would be, a third singer becomes the lead's friend too, and where
  pretending to sleep would be, one becomes a rival. The outcome tells of that, and the hint doesn't.
  In other years an unheard decision is rare, but can happen, as when someone comes back to no part.
  Just then, "What's changed" begins "Your decision leaves the song as it was." The album's notes
  never say so.
- **The first group.** The player's own group is kept from when it's first shown. Merely opening the
  page never replaces a save. Over one that can't be read, it shows the same new group each time,
  and saves nothing until the player decides something or starts again.
- **Links.** Opening one, whole or damaged, never changes a saved career. Any run of `. , ; : ! ? )`
  at the end of its code is ignored. A code that still can't be read, or is empty, opens the
  listener's own career under a notice. One with a choice that isn't offered, or more than eleven,
  opens as far as it goes, under another. So does one with a sound check that isn't allowed, which
  stops at that performance, sung their way. Either notice goes when the player makes a decision,
  takes one back, changes a sound check or leaves that career, and it's back if they return to the
  damaged link. A link that ends in a quotation mark is unreadable.
- **Copying a link.** It holds the career up to the performance that's shown. If that leaves out
  later decisions, the message says how many, even if the browser won't copy it. So starting again
  says that the group is forgotten "unless you've copied a link to their latest performance".
- **Notes.** A note is true of every line that it names, or of the whole song if it names none. A
  gap or a cover gets one note for each reason, with the lines that share it. A harmony, a hum or a
  run that stops gets the cause that holds in the lines where it was heard. A note gives one
  cause, and if several hold, a departure or a change of heart comes first. What stops in only some
  lines is told as stopping in those. A gap or a cover whose reason alone changes gets no new note,
  unless it's your doing.
- **Silence.** The sound is loaded when the first song starts. If that fails, the singers mime, and
  the page says that it couldn't be loaded and what to do. Each play tries again, and the message
  goes once they're heard. Only a browser with no audio, or a page without https, is told that it
  can't play the sound.
- **Legibility.** The words of every enabled button and menu row have a contrast of at least 4.5 to
  1: at rest, under the pointer, pressed and highlighted, in every year, light or dark.

### The sound check

The latest performance has one, from the hit single to the concert. It can be changed or cleared
until the next decision, and holds for that performance alone. A song that's playing goes on, the new
way. *Their way* is the same performance without it.

- **Key.** Lower and Higher step through the keys in which the lead has the tune's whole octave, and
  any soloist has the bridge. A stand-in counts as the lead. With no lead, the key stays.
- **Parts.** You can name a singer for any backing part. Someone who's gone, has the top line or
  can't reach the part is refused, with the first of those reasons that holds. Your choice sings it
  in every line where they don't have the tune, and is never borrowed. Giving them another part takes
  back the first. The rest are cast as usual, and so is that part while your choice has the bridge.
  Someone whose part you've given away is idle, and may cover. Parts keep their owners.
- **Favors.** A career has three. A singer who's unwilling, as a rival or sulking or both, agrees to
  that part for one, and with none left they refuse. Taking back a request returns its favor, in time
  to pay for a request that replaces it.
- **Consequences** are announced beforehand, and come when the next scene opens. The concert has
  none.
  - Someone who'd have been silent throughout, and now sings, gains a heart.
  - Someone who'd have sung, and is now silent throughout, loses one, but never their last.
  - If you've raised the key as far as it goes, the lead loses a semitone to overwork, and gains a
    heart if ambitious. A key that was already the highest hasn't been raised.
  - Each singer gains at most one heart from all of a career's sound checks. The limits on hearts and
    overwork stay. What a limit stops isn't announced, and a heart that it stops can be gained later.
- **Compare** plays one line twice, each after a beat's count-in. In the sound check that's their way
  and then yours. Outside it, from 1963, it's the previous performance and then this one. Going into
  the sound check or out of it ends a comparison.
- **Notes** compare what was really sung. A key, a cover, a gap or a silence is *your doing* where
  their way wouldn't have had it. That's always told, as is each request and its favor, even if the
  earlier performance had the same. If that one had a sound check, a note says that it's over.
- **Keeping it.** Saves, links, replays and downloads include sound checks. Decide again drops those
  of the performances that it takes back, with their consequences, and returns their favors. The
  performance before is then the latest, so its sound check can be changed again.

### Same as last time

*Last time* is the most recent earlier performance that had a sound check. It's named by the button,
and without one there's no button. Nothing is repeated unless you press it.

- **A press** replaces this performance's sound check with last time's key and singers, and leaves to
  them whatever you left to them then. The favors that it frees help to pay for it. The result is an
  ordinary sound check, and a second press changes nothing.
- **The key** is the same pitch, so the key of that name in another octave won't do. If it's their
  own key now, it's left to them. If it's too low or too high, and a key of that name is the present
  one or can be reached by Lower or Higher, the reason adds "The A that's in reach is an octave
  higher." That may be lower, or two octaves, and is measured from last time's.
- **Costs** show by the button for as long as a press would change anything. They're the favors that
  the new sound check takes in all, each heart that it loses, and any overwork.
- **What can't be had now** is left to them, and the rest is still repeated. That's a key that Lower
  and Higher couldn't reach, or a singer who'd be refused. No other key or singer is asked for in its
  place. If the favors won't cover everyone, they go to the higher parts first. Each thing that's
  left out is named by the button with its reason, before the press and after. If that's everything,
  a press does what Clear does.

## What's proved

These hold for every song, every group and every sound check. A proof says nothing about a call that
panics, such as one that's stopped by a check in the next section.

The proofs are of the rules, and three things around them are only tested: that the page's controls
and words follow those rules, that a save or a link gives back the same career, and that who's gone,
the feelings, the promised bridge and overwork carry over from one year to the next.

**A whole performance, played or downloaded.** These stop at the score, which is the list of notes
that the synthesizer is given. Its tempo and swing, the sound itself, and the lines that Compare cuts
from it are only tested.

- Nobody has a note outside their range for that year, and nobody who has left has any notes. That
  range is the one given above. It always has an octave in it, and age only ever lowers its top.
- Nobody has two notes at once, within a line or from one line to the next, however the beat swings.
- Whoever has a line's melody sings all of it, with its vowels, rhythm and intervals unchanged, in
  one key for the whole song. Only a soloist may change octave.
- The score has every note of the arrangement, and no others. None is under a seventh of the level
  of another, so that goes for a run, a friend's harmony and a rival's hum too.

**The arrangement.**

- The soloist, if they're there, has the melody in the bridge, and the lead has it everywhere else.
  Whoever has it keeps its words, and sings nothing else in that line.
- The lead is your choice if they're there. The melody goes unsung only if nobody who's there is able
  and willing.
- Nobody has two parts, and no part has two singers. Everyone with a part sings in the line's first
  three bars, and nobody without one sings. Whoever has the answer sings in the fourth, and nobody
  else does, so a lost answer is a bar without voices.
- A backing part only goes to someone who's there, can reach it, and is willing or was named for it.
- A backing part is never empty while someone who can and will sing it stands idle. Nor is the bass
  or the answer while such a singer has some other harmony that you didn't give them, unless that
  harmony is the answer.
- A singer who can still reach their own part keeps it, unless they have the tune, you've moved them
  or given it away, or they're borrowed. They're borrowed only from an inner harmony, only for a bass
  or an answer that has lost its owner, and never while someone with no part of their own could be
  spared, and would do.
- When the singers choose a cover, a friend of the part's owner comes first, and then whoever has
  most of its notes. For the top line, that's among all who'd sing it. For a backing part, it's among
  those who are left idle, and for the bass or the answer, also those who could have been borrowed
  in the cover's place.
- A backing singer is told to hold back just when a rival has the tune or the answer. Otherwise
  they're told to harmonize if a friend has the tune, and to add a run just if they're ambitious.
  Nobody is told to follow someone who isn't a friend. The notes that they then sing are only
  tested, and so is that two friends in the back harmonize with each other.

**The sound check.**

- One is accepted just when its key suits the lead and any soloist, the favors suffice, and each
  singer whom it names is there, can reach the part, hasn't the top line and is named once. Which
  singers the menu refuses, and why, is only tested.
- It changes no earlier performance, and the next one begins with no sound check.
- The song is in the key that you asked for. Lower and Higher skip no key that suits the lead and any
  soloist, and stop only when there's none left.
- A singer whom you name has that part in every line where they haven't the tune.
- Each singer who's heard on a backing part against their will costs a favor, and only a named singer
  who's sulking or the owner's rival does. No career spends more than three.
- The rule that works out a sound check's consequences is the one given above. They never take a
  singer's last heart, the concert has none, and the next scene opens with just the announced changes
  in hearts. That each sound check in a career gets those consequences is only tested, and so is the
  limit of one gained heart for each singer in a career.

**Same as last time.**

- Last time is the most recent performance with a sound check, before the latest.
- What it asks for is always accepted as a sound check, so all of the above holds of it. A second
  press asks for just the same.
- It asks for last time's pitch just when that can be asked for and isn't their own key, and never
  for another.
- It names nobody but last time's singer for each part. It leaves one out only if they're gone, have
  the top line, can't reach the part, or are unwilling and it has run out of favors. That it has all
  of your remaining favors to spend, and spends them on the higher parts first, is only tested.
- The list of what can't be repeated has just the parts that are left out, and has the key just when
  the song would be in another. The reasons and the costs that are shown are only tested.
- A key in that list comes with the key of its name in another octave just when that can be asked
  for. That one is higher only if last time's is too low, and lower only if it's too high. The words
  for how far it is are only tested.

**The story.**

- After any decision, those who walk out have no hearts, and they leave at least a trio. Anyone else
  with no hearts stays only if the group is down to three or fewer. A decision loses nobody else,
  unless it sends them off or is the call to the reunion.
- A hint's warning names just those who then walk out, and no warning is added if nobody will. That
  the rest of the hint doesn't speak of a walk-out is only tested.
- A hint ends by saying who loses the bridge just when a soloist who wasn't the lead sang it as the
  scene opened, is still there, and no longer does. That no hint says so in its own written words is
  only tested.
- Each performance is for the singers' ranges in its scene's year.
- The top line gets a new owner only by a choice that gives it, and goes to a singer whom that choice
  gives it to. That this is the singer on the choice's label is only tested, and so is that a choice
  which promises someone the bridge makes them the soloist.
- The call to the reunion brings just those with three hearts or more. That every choice in the
  phone scene makes that call, after any apology, is only tested.

**The liner notes.** Only two steps on the way to them are proved. That the notes are true, and tell
of every change, is only tested.

- Once the facts about two performances have been listed, comparing the lists finds all that's new
  in any line, all that has stopped in any line, and nothing else.
- Once a reason has been found for each line, grouping the lines by reason loses none, and puts none
  under the wrong reason.

## What's checked as it runs

The proofs above rely on these. The page panics where one fails, and no test has seen that happen.

- A song has at most five lines. Each melody stays within an octave, and its last note starts at
  least a bar before the answer and is over in time for it.
- Each note has some length, and lies within its line.

## What's only tested

- The notes that backing singers choose: that they're in key, that friends stay close and keep to
  each other's words, that rivals hum and that the ambitious add runs. So is which part is filled
  first, when one singer could cover either of two.
- That each performance differs from the last in its notes or tempo, if only through age, and that
  no two choices in a scene sound alike. The test tries every choice along 120 careers that have no
  sound checks.
- That every choice in 1967 is heard, changes the words that someone sings, and has a note on a
  singer who now sings differently. `story/night_bus.tests` tries all 135 ways through that scene
  for 100 groups, and `slow/night_bus.sh` does for all 2,187 kinds of group, with one song each.
  After sound checks, the test tries every way on from five starts, and the script for 60 kinds.
- That the notes own up to just the unheard decisions, and that the concert's, which has no such
  notes, is never one. `notes/liner_notes.tests` tries 500 careers, with sound checks and
  without, as do the tests below that go along careers.
- That whoever a label gives the top line or the bridge then sings it. `story/chapters.tests` knows
  those labels by their words, and tries 200 careers, and every career of three groups up to 1977.
- What each choice does to hearts and feelings, and that the last apology is offered to just those
  with one or two hearts, and brings them.
- Gathering the liner notes' facts, and putting them into words. Along 300 careers,
  `notes/truth.tests` checks each note on the parts, the feelings or who has the tune against every
  line that it speaks of, and that each change in the parts or the feelings has its note. It does
  the same for the parts and the feelings of generated groups. In both, it checks the cause that's
  given for a lost bridge.
- The rest of the hints, and the outcomes. `story/chapters.tests` takes every choice along 500
  careers. What's said by name of a singer who walks out has to be on a list that was read by hand.
- That a kept save or link still gives the same song, group and career. `story/kept.tests` holds 200
  whole careers to their fingerprints, and 20 with sound checks. It opens three in the page, both
  ways. Three more fingerprints have every note that's sung along them. The scenes' wording and the
  voices' timbre are left out.
- Turning the score into sound, and its consonants and balance. Tests measure the samples, for
  pitch, the silence of a gap, and loudness at rates from 8 to 192 kHz, and how much of the whole
  sound comes from a run, a harmony or a hum. They also measure that vibrato slows and widens with
  the years and with overwork. Nobody has yet judged the voices by ear.
- All that the page shows and saves. `readings.tests` checks one career against figures that were
  worked out by hand. `saving.tests` tries each press that saves against another tab's newer save,
  and each way to a first group over each kind of save. `links.tests` damages a link in fifty ways,
  and checks what a copied one leaves out. `test/refused_copy.py` has a browser that won't copy.
  `miming.tests` has a browser with no audio. `test/silence.py` listens to Chromium through
  outages, and without https, and checks the reason that's given for each silence.
- The sound check's controls, and that they fit a window of 1366 by 768 and a phone, in
  `sound_check.tests`. Compare is cut from two proved scores, and the cutting is only tested, in
  `synth/comparison.tests` and `compare.tests`.
- Same as last time's button, what's told by it, and that it fits both windows, in
  `last_time.tests`. `story/last_time.tests` checks, along generated careers, that a press gives the
  same career as clearing the sound check and setting it up by hand. `views/sound_check.tests` reads
  what's said of every key that could be refused, along 20 careers.
- The contrast of whatever can be pressed. `test/contrast.py` works it out from Chromium's styles,
  for each control in each state, on every screen of one career, light and dark.
- A reunion that nobody attends, in `reunion.tests`. Without sound checks someone always ends with
  three hearts. That was found by playing every career of all 2,187 kinds of founding group, once and
  outside the gate. One test reaches it by sound checks, and the others start with one heart each.

## The code

It's all in site/src. Only state/, views/, drawing/ and app.stet have vars or views.

| Folder | Has |
|-|-|
| music/ | Ranges, phrases, and the composer |
| people/ | The singers, what lies between them, and what a sound check asks of them |
| arranging/ | Casting, the key, what may be asked for, and each singer's notes. Start at `arrangement.stet` |
| story/ | The scenes, a career as a seed with its choices and sound checks, and their consequences |
| notes/ | The liner notes |
| synth/ | The voices, the drummer and the hall, as plain functions on samples |
| state/, views/, drawing/ | The page |

A save or a link holds only the seed, the choices and the sound checks. `story/saved.stet` says how
a link spells them. So changing the composer, the founding of a group, or the order or the effects
of a scene's choices changes the careers that people have kept, and `story/kept.tests` then fails.
So can a change to the arranging, since the notes decide whether a choice in 1967 draws in a third
singer, and what comes of a sound check.

The scripts in test/ drive the built site in Chromium, for what a page test can't see or fake.

The page gets its founders, and learns whether there's audio, through the ports `Founders` and
`Speakers`. They're there so that a page test can answer differently.

The page uses Stet's look, icons, dialog, menus, toasts, tooltips and `sound`. It leaves out
widgets/tabs for the row of years, since arrow keys would start a performance at each step. It
leaves out extra/undo, since going back is just dropping choices from a list, and extra/data_table,
since nothing here has columns.
