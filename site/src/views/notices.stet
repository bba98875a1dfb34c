// What's said at the top of the page, to someone who has followed a link.
import ../state/game { LinkDamage }
import ../state/screen

pub view BorrowedNotice() {
  <p class="borrowed">
    "This career came from a link. Nothing that you decide here touches your own."
    <button class="link" on.click={screen.return_to_own()}>"Go to my own group"</button>
  </p>
}

pub view DamageNotice(damage: LinkDamage) {
  <p class="alert warning damage" role="status">
    match damage {
      :unreadable => "That link couldn't be read, so this is your own group."
      :cut_short => "Part of that link couldn't be read, so the career stops here."
    }
  </p>
}
