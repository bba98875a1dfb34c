// A scene between performances: the picture, what's said, and the player's choices.
import icons { Icon }

import ../drawing/figure { Figure, Pose }
import ../drawing/sets { Backdrop }
import ../people/group { Group }
import ../story/chapters { Chapter }
import ../story/scene { Scene, Speech }

pub view ScenePicture(chapter: Chapter, group: Group, speeches: [Speech]) {
  <section class="backstage" aria-label="Backstage">
    <svg class="picture" viewBox="0 0 900 400" role="img" aria-label={chapter.title}>
      <Backdrop chapter={chapter}/>
      for i, speech in speeches key speech.seat {
        if speech.is_unseen { continue }
        <g transform="translate({900 * (2 * i + 1) / (2 * speeches.size)} 382)">
          <Figure
            group={group}
            seat={speech.seat}
            pose={if chapter == :kitchen { :phoning } else { pose_of(group, speeches, i) }}
            facing={(speeches.size - 1 - 2 * i).clamp(-1, 1)}
          />
        </g>
      }
    </svg>
    <ul class="speeches">
      for speech in speeches key speech.seat {
        <li class="seat-{speech.seat}">
          <b>{group.name_of(speech.seat)}</b><span>{speech.words}</span>
        </li>
      }
    </ul>
  </section>
}

fn pose_of(group: Group, speeches: [Speech], i: Int) -> Pose {
  seat = speeches[i].seat
  has_rival_here = speeches.any(other => group.feeling(seat, other.seat) == :rivals)
  if has_rival_here or group.singers[seat].goodwill <= 2 { return :arms_folded }
  if i % 2 == 0 { :leading } else { :resting }
}

pub view Decision(chapter: Chapter, scene: Scene, on.choose: Int) {
  <p class="kicker">"{chapter.year} · Backstage"</p>
  <h2 id="heading" tabindex="-1">{chapter.title}</h2>
  <p class="narration">{scene.narration}</p>
  <h3>{scene.question}</h3>
  <div class="choices">
    for i, choice in scene.choices key i {
      <button class="plain choice" on.click={on.choose(i)}>
        <b>{choice.label}</b>
        <small>
          {choice.hint}
          if choice.warning is some(warning) {
            " "<strong class="walkout-warning"><Icon name={icons.triangle_alert}/>{warning}</strong>
          }
        </small>
      </button>
    }
  </div>
}
