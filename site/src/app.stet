import widgets/dialog
import widgets/toasts
import widgets/tooltips

import ./arranging/arrangement { arrange }
import ./drawing/sets { Backdrop }
import ./drawing/venue { Venue }
import ./state/comparing
import ./state/decisions
import ./state/game { Founders, SeededFounders }
import ./state/link
import ./state/playback
import ./state/player { BrowserSpeakers, Speakers }
import ./state/screen
import ./story/chapters { Chapter }
import ./views/album { Album }
import ./views/backstage { Decision, ScenePicture }
import ./views/cast { Cast }
import ./views/footer { Footer }
import ./views/notices { BorrowedNotice, DamageNotice }
import ./views/panels { Aftermath, Finale, Introduction, SoundCheckPanel }
import ./views/performance { Performance }
import ./views/timeline { Timeline }

with Founders = SeededFounders {}
with Speakers = BrowserSpeakers {}

view Page() {
  <div class="page" id="top">
    <header class="masthead">
      <h1>"Who Sings the " <em>"Top Line"</em></h1>
      <Timeline/>
    </header>
    if link.is_open { <BorrowedNotice/> }
    if game.link_damage is some(damage) { <DamageNotice damage={damage}/> }
    <main>
      if screen.backstage is some(chapter) {
        <Backstage chapter={chapter}/>
      } else {
        <OnStage/>
      }
      <Cast
        group={screen.group}
        arrangement={screen.arrangement}
        can_listen={screen.backstage is none}
      />
      if screen.position == Chapter.all.size {
        <Album career={game.career} concert={screen.group} on.hear={playback.hear_take(value)}/>
      }
    </main>
    <Footer/>
    <toasts.ToastList/>
    <dialog.ConfirmDialog/>
    <tooltips.Tooltips/>
  </div>
}

view Backstage(chapter: Chapter) {
  live scene = chapter.scene_for(game.career.song, screen.group)

  <div class="act place-{chapter.name}">
    <ScenePicture chapter={chapter} group={screen.group} speeches={@scene.speeches}/>
    <section class="panel">
      <Decision chapter={chapter} scene={@scene} on.choose={decisions.decide(value)}/>
    </section>
  </div>
}

view OnStage() {
  live chapter =
    comparing.earlier_side?.chapter else screen.shown_take?.chapter else Chapter.stairwell
  live group = comparing.earlier_side?.group else screen.group
  live earlier_arrangement =
    comparing.earlier_side.map(side => arrange(game.career.song, side.group))

  <div class="act venue-{@chapter.name}" class.place-stairwell={screen.position == 0}>
    <Performance
      song={game.career.song}
      group={@group}
      arrangement={@earlier_arrangement else screen.arrangement}
    >
      if screen.position == 0 {
        <Backdrop chapter={:stairwell}/>
      } else {
        <Venue chapter={@chapter} sign={screen.group.name}/>
      }
    </Performance>
    <section class="panel">
      match screen.shown_take {
        some(shown) if screen.is_checking_sound => <SoundCheckPanel shown={shown}/>
        some(shown) if shown.chapter == :wings => <Finale shown={shown}/>
        some(shown) => <Aftermath shown={shown}/>
        none => <Introduction/>
      }
    </section>
  </div>
}
