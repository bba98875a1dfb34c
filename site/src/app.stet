import widgets/dialog
import widgets/toasts
import widgets/tooltips

import ./arranging/arrangement { arrange }
import ./drawing/sets { Backdrop }
import ./drawing/venue { Venue }
import ./state/game { Founders, SeededFounders }
import ./state/player { BrowserSpeakers, Speakers }
import ./story/chapters { Chapter }
import ./views/album { Album }
import ./views/backstage { Decision, ScenePicture }
import ./views/cast { Cast }
import ./views/footer { BorrowedNotice, DamageNotice, Footer }
import ./views/panels { Aftermath, Finale, Introduction, SoundCheckPanel }
import ./views/performance { Performance }
import ./views/timeline { Timeline }

with Founders = SeededFounders {}
with Speakers = BrowserSpeakers {}

view Page() {
  <div class="page" id="top">
    <header class="masthead">
      <h1>"Who Sings the " <em>"Top Line"</em></h1>
      <Timeline/>
    </header>
    if game.is_borrowed { <BorrowedNotice/> }
    if game.link_damage is some(damage) { <DamageNotice damage={damage}/> }
    <main>
      if game.backstage is some(chapter) {
        <Backstage chapter={chapter}/>
      } else {
        <OnStage/>
      }
      <Cast group={game.group} arrangement={game.arrangement} can_listen={game.backstage is none}/>
      if game.position == Chapter.all.size {
        <Album career={game.career} concert={game.group} on.hear={game.hear_take(value)}/>
      }
    </main>
    <Footer/>
    <toasts.ToastList/>
    <dialog.ConfirmDialog/>
    <tooltips.Tooltips/>
  </div>
}

view Backstage(chapter: Chapter) {
  live scene = chapter.scene_for(game.career.song, game.group)

  <div class="act place-{chapter.name}">
    <ScenePicture chapter={chapter} group={game.group} speeches={@scene.speeches}/>
    <section class="panel">
      <Decision chapter={chapter} scene={@scene} on.choose={game.decide(value)}/>
    </section>
  </div>
}

view OnStage() {
  live chapter = game.earlier_side?.chapter else game.shown_take?.chapter else Chapter.stairwell
  live group = game.earlier_side?.group else game.group
  live earlier_arrangement = game.earlier_side.map(side => arrange(game.career.song, side.group))

  <div class="act venue-{@chapter.name}" class.place-stairwell={game.position == 0}>
    <Performance
      song={game.career.song}
      group={@group}
      arrangement={@earlier_arrangement else game.arrangement}
    >
      if game.position == 0 {
        <Backdrop chapter={:stairwell}/>
      } else {
        <Venue chapter={@chapter} sign={game.group.name}/>
      }
    </Performance>
    <section class="panel">
      match game.shown_take {
        some(shown) if game.is_checking_sound => <SoundCheckPanel shown={shown}/>
        some(shown) if shown.chapter == :wings => <Finale shown={shown}/>
        some(shown) => <Aftermath shown={shown}/>
        none => <Introduction/>
      }
    </section>
  </div>
}
