// The places where the backstage scenes happen. Their colors are in backstage.css.
import ../story/chapters { Chapter }
import ./props { Bricks, Floor, GoldRecord, Lamp, Mirror, Neon, Skyline, Table, Telephone }

pub view Backdrop(chapter: Chapter) {
  <rect class="wall" width="900" height="400"/>
  <Floor/>
  match chapter {
    :stairwell => <Stairwell/>
    :office => <Office/>
    :dressing_room => <DressingRoom/>
    :bus => <Bus/>
    :alley => <Alley/>
    :clinic => <Clinic/>
    :diner => <Diner/>
    :studio => <Studio/>
    :lounge => <Lounge/>
    :kitchen => <FiveRooms/>
    :wings => <Wings/>
  }
}

view Stairwell() {
  <Bricks/>
  <Skyline x={60} y={36} width={180}/>
  for i in 0..11 {
    <rect class="dark" x={470 + i * 40} y={304 - i * 26} width="440" height="26.5"/>
    <path class="cord" d="M{490 + i * 40} {304 - i * 26}v-76"/>
  }
  <path class="frame" d="M476 237L910-45"/>
  <Lamp x={400} drop={26}/>
}

view Office() {
  for i in 0..15 { <rect class="detail" x={i * 60} width="30" height="330"/> }
  <Skyline x={570} y={34} width={270}/>
  for i in 0..5 { <GoldRecord x={60 + i * 94} y={30 + i % 2 * 14}/> }
  <rect class="wood" x="210" y="250" width="480" height="100" rx="4"/>
  <rect class="dark" x="196" y="240" width="508" height="14" rx="4"/>
  <Telephone x={262} y={206}/>
  <path class="paper" d="M560 240l14-14h70l-10 14Z"/>
}

view DressingRoom() {
  for i in 0..3 { <Mirror x={40 + i * 300}/> }
  <rect class="wood" y="256" width="900" height="16"/>
  <path class="red" d="M282 256v-22h6v-10h8v10h6v22Z"/>
  <path class="paper" d="M592 256l-4-30h24l-4 30Z"/>
  for i in 0..3 {
    <circle class="red" cx={588 + i * 12} cy={216 - i % 2 * 9} r="9"/>
  }
  <Neon x={450} y={96} words="On air in 10"/>
}

view Bus() {
  <path class="dark" d="M0 0H900V44H0Z"/>
  for i in 0..4 {
    <rect class="night" x={22 + i * 220} y="72" width="196" height="120" rx="22"/>
    <path
      class="floor"
      d="M{22 + i * 220} 166q60-{20 + i * 9} 110-8t86-6v18q0 22-22 22h-152q-22 0-22-22Z"
    />
    <circle class="glow" cx={60 + i * 247} cy={96 + i * 13 % 30} r="2"/>
    <rect class="frame" x={22 + i * 220} y="72" width="196" height="120" rx="22"/>
    <rect
      class="wood"
      x={60 + i * 210}
      y={12 + i % 2 * 8}
      width="110"
      height={32 - i % 2 * 8}
      rx="5"
    />
  }
  <circle class="glow" cx="606" cy="108" r="17"/>
  <path class="red" d="M296 112l22 10l16-4l4 9l-26 8l-8-7l-6 8l-4-3Z"/>
  for i in 0..7 {
    <rect class="dark" x={10 + i * 128} y="226" width="112" height="116" rx="20"/>
  }
}

view Alley() {
  <Bricks/>
  <rect class="dark" x="60" y="110" width="130" height="220"/>
  <Lamp x={125} drop={70}/>
  <Neon x={290} y={64} words="Stage door"/>
  <path class="dark" d="M500 322v-44q6-18 70-22l50-46h210l50 46h20v66Z"/>
  <path class="glass" d="M592 256l36-36h84v36ZM722 220h102l36 36H722Z"/>
  <circle class="tire" cx="590" cy="322" r="22"/>
  <circle class="glow" cx="506" cy="286" r="9"/>
  <path class="beam" d="M504 278L250 250v90L504 294Z"/>
  <path class="wood" d="M802 380v-56h26v-10h28v10h26v56Z"/>
}

view Clinic() {
  <rect class="detail" y="210" width="900" height="120"/>
  <rect class="paper" x="360" y="50" width="180" height="150" rx="6"/>
  <rect class="night" x="374" y="62" width="152" height="126"/>
  <path
    class="x-ray"
    d="M450 78q-38 60-26 96M450 78q38 60 26 96M408 84q-26 50-10 90M492 84q26 50 10 90"
  />
  <circle class="red" cx="433" cy="128" r="6"/>
  <path class="red" d="M86 60h24v24h24v24h-24v24H86v-24H62V84h24Z"/>
  <rect class="paper" x="770" y="50" width="84" height="124"/>
  for i, row in ["D", "O O", "W A H"] key i {
    <text class="chart" x="812" y={92 + i * 34} font-size={38 - i * 10}>{row}</text>
  }
  <Table x={350} width={200}/>
}

view Diner() {
  <Skyline x={30} y={76} width={840}/>
  for i in 0..30 {
    <path class="rain" d="M{52 + i * 27} {84 + i * 47 % 110}l-7 22"/>
  }
  <Neon x={450} y={56} words="Open all night"/>
  <rect class="red" y="262" width="900" height="68"/>
  <rect class="paper" y="250" width="900" height="13"/>
  <path class="paper" d="M30 250v-20h22v20ZM52 234h8v11h-8"/>
  <path class="glow" d="M826 250v-14l46-8v22Z"/>
  for i in 0..18 {
    <rect class="detail" x={i * 50} y={331 + i % 2 * 35} width="50" height="35"/>
  }
}

view Studio() {
  for i in 0..12 {
    <rect class="detail" x={i * 76 + 8} width="44" height="330"/>
  }
  <rect class="night" x="310" y="84" width="280" height="150" rx="6"/>
  <path class="paper" d="M404 234q0-56 46-58q46 2 46 58Z"/>
  <circle class="wood" cx="450" cy="150" r="25"/>
  <path class="dark" d="M426 142h48v13h-20l-4-8l-4 8h-20ZM436 178l14 40l14-40Z"/>
  <rect class="frame" x="310" y="84" width="280" height="150" rx="6"/>
  <Neon x={450} y={60} words="Recording"/>
  for x in [40, 770] {
    <rect class="dark" x={x} y="180" width="90" height="160" rx="6"/>
    <circle class="tire" cx={x + 45} cy="286" r="26"/>
    <circle class="tire" cx={x + 45} cy="218" r="12"/>
  }
}

view Lounge() {
  for i in 0..23 { <rect class="detail" x={i * 40} width="3" height="330"/> }
  <rect class="night" x="330" y="86" width="240" height="120"/>
  <path
    class="paper"
    d="M396 160l16-2l-6-14l8-2l14 12l70-18q14-2 8 6l-36 14l-14 26l-8 2l4-22l-50 8Z"
  />
  <rect class="frame" x="330" y="86" width="240" height="120"/>
  <Neon x={450} y={60} words="Airport Motor Inn"/>
  <Lamp x={80}/>
  <Lamp x={820}/>
  <Table x={370} width={160}/>
  <path class="paper" d="M420 262l8-10h50l-6 10Z"/>
}

// The phone calls are drawn as a split screen.
view FiveRooms() {
  for i in 0..5 {
    <g class="seat-{i}" transform="translate({i * 180} 0)">
      <rect class="room" x="3" width="174" height="330"/>
      <path class="cord" d="M0 50q15 22 30 0t30 0t30 0t30 0t30 0t30 0"/>
      <Telephone x={60} y={40}/>
    </g>
  }
}

view Wings() {
  <path class="beam" d="M900 0L300 330H900Z"/>
  for i in 0..6 {
    <path class="cord" d="M{30 + i * 26} 0V{250 + i * 31 % 70}"/>
  }
  <path class="wood" d="M70 70h24l8 44H62ZM122 30h24l8 44h-40Z"/>
  <path class="red" d="M640 0H900V330H870Q880 250 850 200Q700 140 640 0Z"/>
  <path
    class="detail"
    d="M700 0h24Q770 130 856 196Q750 130 700 0ZM790 0h24Q826 110 864 196Q806 110 790 0Z"
  />
  <Neon x={400} y={64} words="Quiet, please"/>
}
