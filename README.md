# Who Sings the Top Line

You manage five singers from 1962 to 1982, and they only ever have one hit. In eleven backstage
scenes you decide who gets the lead, the credit and the apology. After each one they sing the song
again, and you hear what you did. The last performance is a reunion of whoever still answers your
call, with liner notes on all that has changed since the record.

The song and the singers are made up for each new group, and every sound is synthesized in the page.
It's written in Stet, whose pages are experimental. It has only been tried in Chromium.

    stet run --watch    # serves it at http://127.0.0.1:8080
    stet prove
    stet test           # the page's tests need Chromium
    stet release        # writes the site to site/dist

## Playing

Press **Begin**, read the scene, and choose. Then listen for these:

| When | You hear |
|-|-|
| The top line changes hands | The same tune, in the key that suits the new voice |
| Two singers are friends | One sings the other's words and rhythm, as close by as their range allows |
| A rival has the tune or the line's answer | A late, quiet hum |
| A backing singer is ambitious | A run over each long note |
| Someone has gone | Another voice on their part, or a gap. Each backing part has one bar to itself, its *answer*, and a lost answer leaves only the drummer |
| The years pass | Lower keys, slower vibrato, and parts that slip out of reach |

The records along the top replay any earlier year, and **Decide again** goes back to that scene. The
headphones on a singer's card turn the others down. A career is saved in the browser. You can
download any performance as a WAV file, or copy a link to it, which leaves the listener's own career
alone. Sound needs https or localhost, and elsewhere the page says that the singers are miming.

## The rules

The brief left the details open, so these are the ones that I chose.

- **Range.** A voice starts with 22 semitones. It loses one at the top every four years, gains one
  at the bottom every ten, and can lose up to four more to overwork.
- **Covering.** A singer can take a backing part if their range spans nine semitones of it. They
  won't if its owner is a rival, or if they're sulking, at one heart or none. The ambitious will take
  a vacant top line from anyone. Idle singers are asked first, and an inner harmony is given up only
  for the tune, the bass, or the line's answer. Among those asked, a friend of the owner comes first,
  and then whoever has most of the part's notes.
- **Goodwill** runs from no hearts to six. At none a singer walks out, though never on a trio. Three
  hearts bring them to the reunion. With one or two they need your last apology, and with none they
  don't pick up.
- **Hints.** A hint warns of a walk-out just when its choice causes one, and names whoever walks
  out. Neither it nor the outcome then gives them a place in the performance. Only an ambitious
  singer is said to show off.
- **Notes.** A note is true of every line that it names, or of the whole song if it names none. A gap
  or a cover gets one note for each reason, with the lines that share it. A harmony, a hum or a run
  that stops gets the cause that holds in the lines where it was heard. If several do, a departure
  or a change of heart is given first.

## What's proved

These hold for every song and every group, as they leave the arranger.

- Nobody has a note outside their range for that year, and nobody who has left has any notes. That
  range always has an octave in it, and age only ever lowers its top.
- Nobody has two notes at once in a line, or two parts, and no part has two singers.
- Whoever has a line's melody sings all of it and nothing else, with its words, rhythm and intervals
  unchanged, in the performance's key. The lead never changes octave, and a soloist gets only the
  bridge. The lead is your choice if they're there, and the melody goes unsung only if nobody who's
  there is able and willing.
- A backing part only goes to someone who's there, can reach it and is willing. It's never empty
  while such a singer stands idle, and among those who are asked, a friend of its owner is never
  passed over for someone who isn't one.
- The lead's rivals are told to hold back, and the lead's friends are told to harmonize unless
  they're holding back from a rival. Nobody is told to do either without that rivalry or friendship.
- Given the lists of facts about two performances, the comparison behind the liner notes reports
  each fact that's new and each that has ended, and no others.
- Given a reason for each of a fact's lines, sorting the lines by reason loses none, and puts none
  under another's reason. Finding the reasons is only tested.
- When you call, just those with three hearts or more come.

## What's only tested

- The notes that backing singers choose: that they're in key, that friends stay close, that rivals
  hum and that the ambitious add runs. So is the order in which covers are asked.
- That every choice changes the notes or the tempo, and that no two in a scene sound alike. The test
  tries every choice along 120 careers.
- Gathering the liner notes' facts, and putting them into words. Along 300 careers,
  `notes/truth.tests` checks each note on the parts, the feelings or who has the tune against every
  line that it speaks of, and that each change in the parts or the feelings has its note.
- The hints and outcomes. `story/chapters.tests` takes every choice along 500 careers, and compares
  its warning with who walks out. What's said of those singers by name has to be on a list that was
  read by hand.
- Turning an arrangement into sound. Tests measure the samples, for pitch, loudness and the silence
  of a gap. A synthesized voice scoops into a note and has vibrato, so it strays by a fraction of a
  semitone from what's written. Nobody has yet judged the voices by ear.
- All that the page shows and saves. `readings.tests` checks one career against figures that were
  worked out by hand.

## The code

It's all in site/src. Only state/, views/, drawing/ and app.stet have vars or views.

| Folder | Has |
|-|-|
| music/ | Ranges, phrases, and the composer |
| people/ | The singers, and what lies between them |
| arranging/ | Casting, the key, and each singer's notes. Start at `arrangement.stet` |
| story/ | The scenes, and a career as a seed and a list of choices |
| notes/ | The liner notes |
| synth/ | The voices, the drummer and the hall, as plain functions on samples |
| state/, views/, drawing/ | The page |

A save or a link holds only the seed and the choices. So changing the composer, the founding of a
group or the order of a scene's choices changes the careers that people have kept.

The page uses Stet's look, icons, dialog, toasts, tooltips and `sound`. It leaves out widgets/tabs
for the row of years, since arrow keys would start a performance at each step. It leaves out
extra/undo, since going back is just dropping choices from a list, and extra/data_table, since
nothing here has columns.
