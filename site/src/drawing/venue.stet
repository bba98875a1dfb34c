// What's behind the singers when they perform. Each chapter colors it differently, in stage.css.
import ../story/chapters { Chapter }

type Decor = curtain | panels | bunting | sunburst | mirror_ball

table decor_of(chapter: Chapter) -> Decor {
  :stairwell or :kitchen    => :panels
  :bus or :diner            => :bunting
  :dressing_room or :clinic => :sunburst
  :studio                   => :mirror_ball
  else                      => :curtain
}

pub view Venue(chapter: Chapter, sign: Str) {
  <rect class="wall" width="900" height="400"/>
  match decor_of(chapter) {
    :curtain => <Curtain/>
    :panels => <Panels/>
    :bunting => <Bunting/>
    :sunburst => <Sunburst/>
    :mirror_ball => <MirrorBall/>
  }
  <text class="sign" x="450" y="62">{sign}</text>
  <rect class="floor" y="330" width="900" height="70"/>
  <path class="trim" d="M0 396H900"/>
}

view Curtain() {
  for i in 0..23 {
    <rect class="detail" x={i * 40} width={12 + i * 7 % 11} height="330" rx="8"/>
  }
  <path
    class="floor"
    d="M0 0H110Q96 170 30 230Q50 290 46 330H0ZM900 0H790Q804 170 870 230Q850 290 854 330H900Z"
  />
  for i in 0..10 { <path class="swag" d="M{i * 90} 0q45 44 90 0"/> }
}

view Panels() {
  for i in 0..36 {
    <rect
      class="detail"
      x={14 + i % 12 * 73}
      y={92 + i / 12 * 76}
      width="66"
      height="68"
      rx="3"
      opacity={0.4 + F64(i * 5 % 3) * 0.3}
    />
  }
  <circle class="glow" cx="830" cy="46" r="13"/>
}

view Bunting() {
  for i in 0..9 {
    <rect class="detail" x={i * 100 + 25} width="50" height="330"/>
  }
  for i in 0..26 {
    <path class="flag flag-{i % 3}" d="M{i * 35} {88 - (i - 12) * (i - 13) / 2}h28l-14 26Z"/>
  }
}

view Sunburst() {
  for i in 0..9 {
    <path class="detail" d="M450 330l-700-60v120Z" transform="rotate({10 + i * 20} 450 330)"/>
  }
  <circle class="detail" cx="450" cy="330" r="170"/>
}

view MirrorBall() {
  for i in 0..44 {
    <circle
      class="flag flag-{i % 3}"
      cx={i * 197 % 900}
      cy={14 + i * 83 % 300}
      r={3 + i % 4}
      opacity="0.6"
    />
  }
  <path class="trim" d="M790 0V34"/>
  <circle class="glow" cx="790" cy="64" r="32"/>
  <path class="facets" d="M758 64h64M762 48h56M762 80h56M790 32v64M790 32q-32 32 0 64q32-32 0-64"/>
}
