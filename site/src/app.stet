import ./arranging/arrangement { arrange }
import ./drawing/stage { Stage }
import ./drawing/venue { Venue }
import ./story/career { Career }

const debut = Career(7, [])

view Page() {
  <main>
    <h1>"Who Sings the Top Line"</h1>
    <div class="venue-stairwell">
      <Stage group={debut.founders} arrangement={arrange(debut.song, debut.founders)} tick={none}>
        <Venue chapter={:stairwell} sign={debut.founders.name}/>
      </Stage>
    </div>
  </main>
}
