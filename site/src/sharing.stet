// Shows the link to a room, and opens the room in a link that the page is given.
import browser
import icons { Icon }
import router
import widgets/dialog
import widgets/toasts
import ./design { Design }
import ./link
import ./opening
import ./wording

data Offer { name: Text, address: Text }

var offer: Offer? = none

pub fn share(design: Design) {
  page_address = window.location.origin + window.location.pathname
  @offer = Offer { name: design.name, address: "{page_address}#{link.fragment_for(design)}" }
}

// The link is taken out of the address, so that a reload opens the room last played.
pub fn open_link(fragment: Str) {
  if not link.is_for_a_room(fragment) { return }
  router.replace(Href.on_this_site(window.location.pathname) else "/")
  room = link.room_in(fragment) catch reason {
    toasts.show(wording.refuse_link(reason), kind: :error, duration: 0s)
    return
  }

  opening.open_shared(room)
}

pub view ShareDialog() {
  if @offer is some(offer) {
    <dialog.Dialog class="share" aria-label="Share this room" on.close={@offer = none}>
      <header>
        <h2>"Share “{offer.name}”"</h2>
        <button class="icon" aria-label="Close" on.click={@offer = none}>
          <Icon name={icons.x}/>
        </button>
      </header>
      <p>"Send this link to a friend. It holds the room, and none of your progress."</p>
      <Address address={offer.address}/>
    </dialog.Dialog>
  }
}

view Address(address: Str) {
  var notice = ""

  action copy_link() {
    skip if running

    is_copied = await Clipboard.write(address)
    @notice = if is_copied {
      "Copied."
    } else {
      "This browser wouldn't copy it, so copy it from the box."
    }
  }

  <input
    readonly
    aria-label="Link"
    value={address}
    on.mount={element.on_focus(_ => element.select())}
  />
  <button class="primary" autofocus on.click={copy_link()}>
    <Icon name={icons.copy_icon}/>"Copy link"
  </button>
  <p role="status">{@notice}</p>
}
