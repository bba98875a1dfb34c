import ./drawing/venue { Venue }
import ./story/career { Career }
import ./views/performance { Performance }

const debut = Career(7, [])

view Page() {
  <main>
    <h1>"Who Sings the Top Line"</h1>
    <div class="venue-stairwell">
      <Performance song={debut.song} group={debut.founders}>
        <Venue chapter={:stairwell} sign={debut.founders.name}/>
      </Performance>
    </div>
  </main>
}
