// A link that carries all of the choices, so that a tutor can send a lesson or a student a layout.
// They're in its fragment, which the browser doesn't send to the host.
import browser
import router
import widgets/toasts
import ./choices { Choices }
import ./discarding { replace_with_undo }
import ./setup

live fragment = router.fragment()

// A link's choices wait here if they would replace the student's own. A toast's Undo isn't enough,
// since a link may open in a tab that nobody is looking at.
pub var offered: Choices? = none

task follow_link {
  restart on @fragment

  if @fragment.strip_prefix("choices=") is some(code) { receive(Choices.from_code(code)) }
}

fn receive(shared: Choices?) {
  // Otherwise a reload would bring the link's choices back, over any that were made since.
  router.replace(Href.on_this_site(page_path()) else "/")

  incoming = shared else {
    toasts.show("That link is damaged, so nothing was changed.", kind: :error, duration: 10s)
    return
  }

  if setup.chosen == incoming or setup.chosen == Choices {} {
    _ = setup.swap_all(incoming)
  } else {
    @offered = incoming
  }
}

pub action accept() {
  overlap if running

  incoming = @offered.take() else return
  await replace_with_undo("The link replaced your choices.", incoming, own => setup.swap_all(own))
}

pub action take_lesson() {
  overlap if running

  incoming = @offered.take() else return
  await replace_with_undo(
    "The lesson replaced your letters and sample.",
    incoming.lesson(),
    own => setup.swap_lesson(own),
  )
}

pub fn decline() { @offered = none }

fn page_path() -> Text { router.url.cut('#').0 }

pub action copy_link() {
  skip if running

  if await Clipboard.write("{window.origin}{page_path()}#choices={setup.chosen.code()}") {
    toasts.show("Copied a link to these choices and this sample.", kind: :success)
  } else {
    toasts.show("This browser wouldn't copy the link.", kind: :error)
  }
}
