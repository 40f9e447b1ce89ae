// Sending a town to a friend, and being sent one.
import browser
import icons { Icon }
import router
import widgets/toasts
import ../expeditions
import ../game
import ../notebook
import ../rules/invitation { Invitation, Link }

pub live received = Link.read(router.query("town"), router.query("floors"), router.query("pace"))

// The link leaves the address as any town starts, so that a reload doesn't bring its warning back.
task forget_damaged_link {
  run while @received == :damaged and game.screen is :town(_)

  forget_link()
}

pub view Invited(sent: Invitation) {
  live address = sent.address

  <p class="invited">
    "You've been sent town {@address.number}, with {@address.depth} floors and a glance of {sent.pace.seconds()} seconds."
    match notebook.journal.spoiler(@address) {
      some(:example) => " That's the example on this page, so it won't go in your notes."
      some(:earlier_dig) => " You've dug there before, so it won't go in your notes."
      none => {}
    }
  </p>
  if expeditions.begun_town == @address {
    <p class="caution">"Your expedition has begun this town. A second look forfeits it."</p>
  }
  <button class="primary" autofocus on.click={accept(sent)}>"Follow the hen"</button>
  <button class="ghost" on.click={forget_link()}>"Choose my own town"</button>
}

fn accept(sent: Invitation) {
  game.follow_link(sent.address, sent.pace)
  forget_link()
}

fn forget_link() { router.replace("?") }

// A test can't make the browser's clipboard refuse, so the page reaches it through this port.
pub port Copier {
  put(text: Str) within forever -> copied | refused
}

pub data BrowserCopier {}

pub BrowserCopier is Copier {
  fn put(self, text: Str) -> Copier.put {
    claim if result == :copied { Clipboard.write(text) returned true }

    if await Clipboard.write(text) { :copied } else { :refused }
  }
}

data Notice { text: Text, kind: toasts.Kind, duration: Duration }

pub view ShareButton() {
  var notice: Notice? = none

  // A toast with a button goes when its task is stopped, so it can't cover the next town's plans.
  task show_notice {
    restart on @notice

    shown = @notice else return
    _ = await toasts.show_with_button(shown.text, "OK", kind: shown.kind, duration: shown.duration)
    @notice = none
  }

  <button class="ghost" on.click={@notice = await copy_link()}>
    <Icon name={icons.link}/>
    "Send this town to a friend"
  </button>
}

fn copy_link() -> Notice {
  visit = game.visit else panic("no town is up")
  invitation = Invitation { address: visit.address, pace: visit.pace }
  link = window.location.origin + window.location.pathname + invitation.query()
  if await Copier.put(link) is :copied {
    text = "A link to town {invitation.address.number} is on your clipboard."
    Notice { text, kind: :success, duration: 5s }
  } else {
    Notice { text: "Copy this link: {link}", kind: :info, duration: 30s }
  }
}
