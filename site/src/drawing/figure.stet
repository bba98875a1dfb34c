// A whole singer, standing on the origin and about 250 units tall.
import ../music/syllable { Vowel }
import ../people/group { Group, Seat }
import ./head { Colored, Head, mood_of }

// Each pose has the elbow and the hand of the arm that's toward what they're facing, and then those
// of the other arm.
pub table Pose | near: (Int, Int, Int, Int) | far: (Int, Int, Int, Int) {
  resting      | (40, -132, 38, -98)        | (40, -132, 38, -98)
  snapping     | (46, -130, 60, -156)       | (44, -134, 26, -112)
  leading      | (58, -142, 88, -162)       | (42, -128, 8, -146)
  soaring      | (58, -190, 72, -228)       | (56, -146, 84, -136)
  embracing    | (60, -154, 92, -166)       | (44, -134, 26, -112)
  arms_folded  | (38, -128, -20, -140)      | (38, -130, -20, -132)
  phoning      | (56, -150, 36, -196)       | (44, -134, 26, -112)
}

// `facing` is -1 for left, 1 for right and 0 for the audience.
pub view Figure(group: Group, seat: Seat, pose: Pose, facing: Int = 0, vowel: Vowel? = none) {
  live singer = group.singers[seat]
  live side = if facing < 0 { -1 } else { 1 }
  live mood = if pose == :arms_folded { :sore } else { mood_of(@singer) }

  <Colored group={group} seat={seat}>
    <ellipse class="shadow" rx="46" ry="7"/>
    <g class="figure pose-{pose.name} build-{seat}" style.rotate="{lean(pose) * facing}deg">
      if @singer.voice.is_female {
        <Dress is_long={group.year >= 1972}/>
      } else {
        <Suit is_flared={1969 <= group.year <= 1979}/>
      }
      <Arm joints={pose.far} side={-@side} has_sleeve={not @singer.voice.is_female}/>
      <Arm joints={pose.near} side={@side} has_sleeve={not @singer.voice.is_female}/>
      <g transform="translate(0 -210)">
        <Head singer={@singer} year={group.year} mood={@mood} vowel={vowel} gaze={facing}/>
        if pose == :phoning {
          <path class="handset" transform="scale({@side} 1)" d="M27-4q14 16-6 32"/>
        }
      </g>
    </g>
  </Colored>
}

table lean(pose: Pose) -> Int {
  :embracing   => 5
  :arms_folded => 2
  else         => 0
}

view Arm(joints: (Int, Int, Int, Int), side: Int, has_sleeve: Bool) {
  <g transform="scale({side} 1)">
    <path
      class="arm"
      class.sleeve={has_sleeve}
      d="M25-164L{joints.0} {joints.1}L{joints.2} {joints.3}"
    />
    <circle class="skin" cx={joints.2} cy={joints.3} r="7.5"/>
  </g>
}

view Dress(is_long: Bool) {
  <path class="leg" d="M-10-60V-8M10-60V-8"/>
  <path class="shoe" d="M-4 0v-11h-10l-9 11ZM4 0v-11h10l9 11Z"/>
  <path class="skin" d="M-27-160q-2-14 27-16q29 2 27 16L0-142Z"/>
  if is_long {
    <path
      class="cloth"
      d="M-26-168L0-150L26-168L18-120Q32-90 26-56L42-6Q0 2-42-6L-26-56Q-32-90-18-120Z"
    />
  } else {
    <path class="cloth" d="M-26-166Q0-150 26-166L17-120Q44-96 52-50Q0-36-52-50Q-44-96-17-120Z"/>
    <path class="hem" d="M-48-59Q0-46 48-59"/>
  }
  <rect class="shirt" x="-18" y="-125" width="36" height="7" rx="2"/>
}

view Suit(is_flared: Bool) {
  <path
    class="cloth shaded"
    d={
      if is_flared {
        "M-24-100H24L20-52L33-6H3L4-52L0-84L-4-52L-3-6H-33L-20-52Z"
      } else {
        "M-24-100H24L20-8H5L0-84L-5-8H-20Z"
      }
    }
  />
  <path class="shoe" d="M-4 0v-9h-16q-10 2-11 9ZM4 0v-9h16q10 2 11 9Z"/>
  <path class="cloth" d="M-30-164q0-10 30-12q30 2 30 12L27-90H5L0-102L-5-90H-27Z"/>
  <path
    class="shirt"
    d={
      if is_flared {
        "M-12-176L-24-152L-8-158L0-128L8-158L24-152L12-176Z"
      } else {
        "M-13-175L0-128L13-175Z"
      }
    }
  />
  if not is_flared { <path class="shoe" d="M-10-168L10-158V-168L-10-158Z"/> }
  <circle class="shoe" cy="-118" r="2.5"/>
}
