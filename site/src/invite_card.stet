// A game's code, to read out, and its link, to send.
import browser
import icons { Icon }
import widgets/toasts

pub view InviteCard(code: Str) {
  action copy_link() {
    skip if running

    link = "{window.origin}/join/{code}"
    if await Clipboard.write(link) {
      toasts.show("The link is copied. Send it to your friends.", kind: :success)
    } else {
      // A browser won't copy on a plain http address, as on a home network.
      toasts.show("Send your friends this link: {link}", duration: 30s)
    }
  }

  <section class="card stack">
    <h2 class="eyebrow">"Invitation code"</h2>
    <p class="code">{code}</p>
    <button on.click={copy_link()}><Icon name={icons.link}/>"Copy the link"</button>
  </section>
}
