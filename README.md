# Who Sings the Top Line

This is a game that you listen to. You manage five singers from 1962 to 1982, and they only ever
have one hit. In eleven backstage scenes you decide who gets the lead, the credit and the apology.
After each one they sing the song again, and you hear what you did. The last performance is a
reunion of whoever still answers your call, with liner notes on all that has changed since the
record. The song and the singers are made up for each new group, and the page synthesizes every
sound.

To play, read the next three sections. After them come [what's proved](#whats-proved),
[what's only tested](#whats-only-tested), [the known limits](#known-limits),
[the rules](#the-rules) in full, and a guide to [the code](#the-code).

## Starting it

Run this in the project's folder, and then open <http://127.0.0.1:8080>.

    stet run --watch

## An example

1. Open <http://127.0.0.1:8080/?career=6-2221>. You'll see The Night Owls at the Toledo Armory in
   1967, four decisions into their career.
2. Press **Play**. Marlene sings "Rain is writing letters on the street" in E♭. Her friend Vernon
   sings the words with her, and her rival Connie only hums. The first line ends in a bar with
   nothing but the drummer, and a note says why: "The middle harmony is empty. Marlene has moved to
   the top line, and Pearl won't cover for a rival."
3. Press **Sound check**, and choose Pearl for the middle harmony. That leaves you two favors, and
   the page says "Pearl will gain a heart, for getting to sing."
4. Beside **Compare**, press **First line**. You'll hear it twice: their way, with the gap, and then
   your way, with Pearl filling it.
5. Press **Go to my own group** to start a career of your own.

## Playing

Press **Begin**, read the scene, and choose. Then listen for these changes.

| When | You hear |
|-|-|
| The top line changes hands | The same tune, in the key that suits the new voice |
| Two singers are friends | One sings the other's words and rhythm, as close by as their range allows |
| A rival is in the spotlight | A late, quiet hum |
| A backing singer is ambitious | A run over each long note |
| Someone has gone | Another voice on their part, or a gap |
| The years pass | Lower keys, slower vibrato, and parts that slip out of reach |

**Sound check** lets you change the latest performance's key, and name a singer for any backing
part. **Same as last time**, inside it, asks again for what you asked before. **Compare** plays a
line twice, so that you can hear what has changed. The headphones on a singer's card turn the others
down.

The records along the top replay any earlier year, and **Decide again** goes back to that scene.
Your career is saved in the browser. You can download any performance as a WAV file, or copy a link
to it.

A few words have a meaning of their own here. The *lead* sings the top line, a *stand-in* covers it
for a lead who's gone, and a *soloist* has been promised the bridge. Each backing part has an
*owner*, and one bar to itself, which is its *answer*. *Hearts* measure a singer's goodwill to you.

## What's proved

The compiler proves these for every song, every group and every sound check.

**The song.** These hold for the score, which is the list of notes that the synthesizer is given.

- Nobody has a note outside their [range](#voices-and-hearts) for that year, and nobody who has left
  has any. A range always has an octave in it, and age only ever lowers its top.
- Nobody has two notes at once, within a line or from one line to the next, however the beat swings.
- Whoever has a line's melody sings all of it and nothing else, with its vowels, rhythm and
  intervals unchanged, in one key for the whole song. Only a soloist may change octave.
- The score has every note of the arrangement, and no others. None is under a seventh of the level
  of another.

**The arrangement.**

- It keeps every rule under [Who sings what](#who-sings-what), and the melody keeps its words.
- A backing singer is told to hold back just when a rival has the tune or the answer. Otherwise
  they're told to harmonize if a friend has the tune, and to add a run just if they're ambitious.
  Nobody is told to follow someone who isn't a friend.

**The sound check.**

- One is accepted just when its key suits the lead and any soloist, the favors suffice, and each
  singer whom it names is there, can reach the part, hasn't the top line and is named once.
- The song is then in that key, and a named singer has their part wherever they haven't the tune.
  Lower and Higher skip no key that suits, and stop only when there's none left.
- It changes no earlier performance, and the next one begins with no sound check.
- Each singer who's heard on a backing part against their will costs a favor, and only a named singer
  who's sulking or the owner's rival does. No career spends more than three.
- The function that works out [its consequences](#the-sound-check) follows their rule. They never
  take a last heart, the concert has none, and the next scene opens with just the announced changes
  in hearts.

**Same as last time.**

- It finds the most recent earlier sound check. What it asks for is always accepted, and a second
  press asks for the same.
- It asks for last time's pitch just when that can be asked for and isn't their own key, and never
  for another. It names only last time's singers, and leaves one out only if they're gone, have the
  top line, can't reach the part, or are unwilling and it has run out of favors.
- Its list of what can't be repeated has just the parts that are left out, and has the key just when
  the song would be in another. That comes with the key of its name in another octave just when
  that one can be asked for, which is higher only if last time's is too low, and lower only if it's
  too high.

**The story.**

- Those who walk out after a decision have no hearts, and leave at least a trio. Anyone else with no
  hearts stays only in a group of three or fewer. A decision loses nobody else, unless it sends them
  off or is the call to the reunion, which brings just those with three hearts or more.
- A warning is added to a hint just when someone will walk out, and names just them. The sentence
  on [losing the bridge](#hints) is added just when its rule says.
- Each performance is for the singers' ranges in its scene's year.
- The top line gets a new owner only by a choice that gives it to them.

**Two steps toward the liner notes.** Comparing two lists of facts finds all that's new or has
stopped in any line, and nothing else. Grouping lines by their reasons loses none, and puts none
under the wrong reason.

A proof says nothing about a call that panics. The proofs rely on a few checks that are made as the
page runs, and no test has seen one fail. A song has at most five lines, and each note has some
length and lies within its line. Each melody stays within an octave, and its last note starts at
least a bar before the answer and is over in time for it.

## What's only tested

Everything else is only tested, much of it along hundreds of generated careers. The tests of the
page are at the top of site/src, and the others are beside their code.

- **The page.** Tests check that its controls and words follow the rules, that it fits a window of
  1366 by 768 and a phone, and that it copes with other tabs, damaged links, outages and a browser
  with no audio. They also measure its contrast.
- **Saves and links.** Fingerprints of 220 whole careers, and of every note in them, check that each
  still comes back the same. They leave out the scenes' wording and the voices' timbre.
- **The sound.** This includes its tempo and swing, and the lines that Compare cuts out. Tests
  measure its pitch, vibrato, balance and gaps, and its loudness at rates from 8 to 192 kHz.
- **The backing.** Tests check that its notes are in key, that friends keep close and share words,
  even when both are in the back, that rivals hum and that the ambitious add runs. They check which
  part is filled first when one singer could cover either of two.
- **The sound check.** Tests check whom the menu refuses and why, that each sound check in a career
  gets its consequences, and that a singer gains only one heart from them all.
- **Same as last time.** Tests check that it has all your remaining favors, and spends them on the
  higher parts first. They read its reasons, its costs and its words for another octave.
- **The choices.** Tests check what each does to hearts and feelings, and that absences, feelings,
  the promised bridge and overwork carry over to the next year. They check that whoever a label
  gives the top line or the bridge then sings it. They check that every choice in the phone scene
  makes the call, after any apology, and that the apology is offered to just those who need it.
- **Hints and outcomes.** Tests read their written words, which mustn't tell of a walk-out or a lost
  bridge on their own, or give a place to someone who walks out.
- **Being heard.** Along careers with no sound checks, tests check that each performance differs
  from the last, if only through age, and that no two choices in a scene sound alike. They check
  that every choice in 1967 changes someone's words and gets a note, which a slow script does for
  all 2,187 kinds of group. They check that the notes own up to just the unheard decisions, and that
  the concert's is never one.
- **The liner notes.** Tests check that each note on the parts, the feelings, the tune or a lost
  bridge is true of every line that it speaks of, and that each change in the parts or the feelings
  has its note.
- **An empty reunion.** Tests play one. That it can't happen without sound checks was found by
  playing every career of every kind of group, once and outside the tests.

## Known limits

- If you leave the page in mid-song and press Back, the picture runs ahead of the sound, and the
  song is cut short.
- A download waits while its tab is hidden.
- Forced colors hide the current line, the playhead, the year and which side of Compare is heard.
- With nobody on the top line, a note can still say that the tune moves (`?career=3-120020210`).
- "Close harmony" can be two octaves wide (`?career=376-1011`).
- A link that's cut off inside a sound check is unreadable.
- A connection that hangs gives no message until the browser gives up.
- Stet's pages are experimental. This one has only been tried in Chromium, and nobody has judged its
  voices by ear.

## The rules

SPEC.md left the details open, and these have been settled. In them, a stand-in counts as the lead.

### Voices and hearts

- A voice starts with a range of 22 semitones. It loses one at the top every four years, gains one
  at the bottom every ten, and can lose up to four more to overwork. Range holds for the written
  note. The sound scoops up from 0.6 of a semitone below, and its vibrato reaches 0.4 either way.
- A singer has from no hearts to six. At one or none they're *sulking*, and at none they walk out,
  though never on a trio.
- Three hearts bring a singer to the reunion. With one or two they need your last apology, and with
  none they don't pick up. Only sound checks that cost hearts can leave you with nobody to come.
- A stand-in has the top line until a singer with a better right wants it, or they're no longer
  willing. So one who starts sulking gives it up, even if nobody takes it, unless they're ambitious.
  If you say that they keep the lead, and they'd have lost it, it becomes their own.

### Who sings what

- The soloist, if they're there, has the melody in the bridge, and the lead has it everywhere else.
  The lead is your choice if they're there. The melody goes unsung only if nobody who's there is
  willing.
- A singer is *able* to take a backing part if they're there, and their range spans nine semitones
  of it. They're *willing* to take another's part unless its owner is a rival or they're sulking,
  but the ambitious will take a vacant top line from anyone.
- A backing part only goes to someone who's able, and who's willing or was named for it. Nobody has
  two parts, and no part has two singers.
- Everyone with a part sings in a line's first three bars, and nobody else does. Only whoever has
  the answer sings in the fourth, so a lost answer is a bar without voices.
- A backing part is never empty while an able and willing singer stands idle. Nor is the bass or the
  answer while such a singer has another harmony, unless that's the answer or you gave it to them.
- A singer who's able keeps their own part, unless they have the tune, you've moved them or given it
  away, or they're borrowed. They're borrowed only from an inner harmony, only for a bass or an
  answer that has lost its owner, and never while someone with no part of their own could be spared
  and would do.
- A friend of the owner has the best right to cover a part, and then whoever has most of its notes.
  For the top line, that's among all who'd sing it. For a backing part, it's among those who are
  left idle, and for the bass or the answer, also those who could have been borrowed instead.

### Hints

A hint warns of a walk-out just when its choice causes one, and names whoever goes. Neither it nor
the outcome then gives them a place in the performance. A departure that's written into the choice
needs no warning. Last before any warning, a hint says "Eugene loses the bridge." just when a
soloist who wasn't the lead is still there afterward, and no longer sings it. Only an ambitious
singer is said to show off.

### Notes

- The notes compare what was really sung. Each is true of every line that it names, or of the whole
  song if it names none. What stops in only some lines is told as stopping in those.
- A gap or a cover gets one note for each reason, with the lines that share it. If its reason alone
  changes, it gets no new note, unless it's your doing.
- A harmony, a hum or a run that stops gets one cause, which holds in the lines where it was heard.
  If several do, a departure or a change of heart comes first.
- A lost bridge gets its cause, unless another soloist takes it over: it was offered to someone
  who's gone, or who has the top line.
- A key, a cover, a gap or a silence is *your doing* if it wouldn't be there without your sound
  check. That's always told, as is each request and its favor, even if the earlier performance had
  the same. If that one had a sound check, a note says that it's over.
- A decision is *unheard* if, sound checks aside, it leaves the notes and the tempo as they'd have
  been when its scene opened. That's rare, as when someone comes back to no part. Just then, "What's
  changed" begins "Your decision leaves the song as it was." The album never says so.
- No choice in 1967 is unheard. Where the lead's apology would be, a third singer becomes the lead's
  friend too, and where pretending to sleep would be, one becomes a rival. The outcome tells of
  that, and the hint doesn't.

### The sound check

The latest performance has one, from the hit single to the concert. It can be changed or cleared
until the next decision, and holds for that performance alone. A song that's playing goes on, the new
way. *Their way* is the same performance without it.

- Lower and Higher step through the keys in which the lead has the tune's whole octave, and any
  soloist has the bridge. With no lead, the key stays.
- A singer who's gone, has the top line or can't reach the part is refused, with the first of those
  reasons that holds. One whom you name is never borrowed, and giving them another part takes back
  the first. The rest are cast as usual, and so is a named singer's part while they have the bridge.
  Parts keep their owners, and an owner whose part you've given away is idle, and may cover.
- A career has three favors. An unwilling singer agrees to a part for one, and with none left they
  refuse. Taking back a request returns its favor, in time to pay for a request that replaces it.
- Consequences are announced beforehand, and come when the next scene opens. The concert has none.
  - Someone who'd have been silent throughout, and now sings, gains a heart.
  - Someone who'd have sung, and is now silent throughout, loses one, but never their last.
  - If you've raised the key as far as it goes, the lead loses a semitone to overwork, and gains a
    heart if ambitious. A key that was already the highest hasn't been raised.
  - Each singer gains at most one heart from all of a career's sound checks, and the limits on hearts
    and overwork stay. What a limit stops isn't announced, and that heart can be gained later.
- Decide again drops the sound checks of the performances that it takes back, with their
  consequences, and returns their favors. The one before can then be changed again.
- Compare plays one line twice, each after a beat's count-in. In the sound check that's their way
  and then yours. Outside it, from 1963, it's the previous performance and then this one. Going in
  or out ends a comparison.

### Same as last time

*Last time* is the most recent earlier performance that had a sound check. It's named by the button,
and without one there's no button. Nothing is repeated unless you press it.

- A press replaces this sound check with last time's key and singers, and the favors that it frees
  help to pay. It leaves to them whatever you left to them then, and a key that's now their own. The
  result is an ordinary sound check, and a second press changes nothing.
- Its costs show for as long as a press would change anything. They're the favors that the new sound
  check takes in all, each heart that it loses, and any overwork.
- A key that Lower and Higher couldn't reach, or a singer who'd be refused, is left to them with
  nothing in its place, and the rest is still repeated. Scarce favors go to the higher parts first.
  Each thing that's left out is named with its reason, before the press and after. If that's
  everything, a press does what Clear does.
- The key has to be the same pitch. If it's too low or too high, and they're in a key of that name
  or could step to one, the reason adds "The A that's in reach is an octave higher." That may be
  lower, or two octaves, and is measured from last time's.

### Saves and links

- Your own group is kept from when it's first shown. Saves, links, replays and downloads all include
  sound checks. If another tab has moved a career on, a press that was meant for the old one changes
  nothing.
- Opening the page or a link never changes a save. What you decide in a linked career is kept in its
  address, and Back returns to it. Over a save that can't be read, the page shows the same new group
  each time, and saves nothing until you decide something or start again.
- A copied link holds the career up to the performance that's shown. If that leaves out later
  decisions, the message says how many, even if the browser won't copy it. So starting again says
  that the group is forgotten "unless you've copied a link to their latest performance".
- Any run of `. , ; : ! ? )` at the end of a link is ignored, but a quotation mark isn't. A code
  that's empty or can't be read opens your own career, under a notice. One with a choice that isn't
  offered, more than eleven choices, or a sound check that isn't allowed opens as far as it goes,
  under another, and that sound check's performance is sung their way. Either notice goes when you
  change that career or leave it, and is back if you return to the damaged link.

### Sound and contrast

- Without sound, the singers mime, and the page says why. A browser with no audio, or a page that
  has neither https nor localhost, is told that it can't play the sound. Otherwise the sound is
  loaded when the first song starts, and if that fails the page says so, and what to do. Each play
  tries again, and the message goes once they're heard.
- The words of every enabled button and menu row have a contrast of at least 4.5 to 1: at rest,
  under the pointer, pressed and highlighted, in every year, light or dark.

## The code

    stet prove
    stet test --scripts # the page's tests need Chromium, and the scripts in test/ Python too
    slow/night_bus.sh   # a quarter of an hour more, after a change to the scenes or the arranging
    stet release        # writes the site to site/dist

It's written in Stet, in site/src. Only state/, views/, drawing/ and app.stet have vars or views.

| Folder | What it has |
|-|-|
| music/ | Ranges, phrases, and the composer |
| people/ | The singers, what lies between them, and what a sound check asks of them |
| arranging/ | Casting, the key, what may be asked for, and each singer's notes. Start at `arrangement.stet` |
| story/ | The scenes, a career as a seed with its choices and sound checks, and their consequences |
| notes/ | The liner notes: their facts, causes and sentences. Start at `liner_notes.stet` |
| synth/ | The voices, the drummer and the hall, as plain functions on samples |
| state/ | The save, the link, the screen and the player, each in a file. Start at `decisions.stet` |
| views/, drawing/ | What the page shows |

A save or a link holds only the seed, the choices and the sound checks, as `story/saved.stet` spells
out. So a change to the composer, the founding of a group, the arranging, or the order or the
effects of a scene's choices can change careers that people have kept. `story/kept.tests` then fails.

The page's tests share `helpers.tests`, and those that play careers share `story/playing.tests`. A
test can replace the ports `Founders` and `Speakers`, to get other singers or a browser with no
audio. The scripts in test/ drive the built site in Chromium, for what a page test can't see or
fake. Spec functions, `notes/truth.tests` and `sound_of` repeat the code on purpose, to check it, so
keep them independent of it.

The page uses Stet's look, icons, dialog, menus, toasts, tooltips and `sound`. It leaves out
widgets/tabs for the row of years, since arrow keys would start a performance at each step. It
leaves out extra/undo, since going back is just dropping choices from a list, and extra/data_table,
since nothing here has columns.
