// Adds a new language's letters to a student's own keyboard, and shows what that disturbs.
import icons { Icon }
import widgets/dialog
import widgets/tabs
import widgets/toasts
import widgets/tooltips
import ./state/links
import ./state/panels { Panel }
import ./state/printing { BrowserPrinter, Printer }
import ./views/board { ColorKey }
import ./views/install { Install }
import ./views/key_chart { KeyChart }
import ./views/live_board { LiveBoard }
import ./views/method_picker { MethodPicker }
import ./views/mover { Mover }
import ./views/pickers { KeyboardPicker, LetterPicker }
import ./views/practice_box { Practice }
import ./views/sample { Sample }
import ./views/steady_keys { Workbench, pick_panel }

with Printer = BrowserPrinter {}

view Page() {
  <div class="app">
    <header class="masthead">
      <span class="logo" aria-hidden="true">"é"</span>
      <hgroup>
        <h1>"Accent Keyboard Chooser"</h1>
        <p>"Add a new language's letters to the keys that you know, and see what it disturbs."</p>
      </hgroup>
      <button on.click={links.copy_link()}><Icon name={icons.link}/>"Copy a link"</button>
      <button class="primary" on.click={Printer.print_page()}>
        <Icon name={icons.printer}/>"Print the chart"
      </button>
    </header>
    <aside class="steps" aria-label="Your choices">
      <KeyboardPicker/>
      <LetterPicker/>
      <MethodPicker/>
    </aside>
    <Workbench>
      <LiveBoard/>
      <ColorKey/>
      <Mover/>
      <Panels/>
      <p class="footnote">
        "The new keys work in the practice box, and in every program once you install them. Nothing leaves your browser."
      </p>
    </Workbench>
    <div class="print-only"><KeyChart/></div>
    if links.offered is not none { <LinkQuestion/> }
    <tooltips.Tooltips/>
    <toasts.ToastList/>
  </div>
}

view LinkQuestion() {
  <dialog.AlertDialog aria-labelledby="link-question" on.close={links.decline()}>
    <h2 id="link-question">"Use this link's choices?"</h2>
    <ul>
      <li>
        <b>"Take the lesson"</b>
        " replaces your language, letters and sample text. You keep your keyboard, method and moved keys."
      </li>
      <li>
        <b>"Use the link's"</b>
        " replaces your keyboard, method and moved keys, as well as your language, letters and sample text."
      </li>
      <li><b>"Keep mine"</b>" replaces nothing."</li>
    </ul>
    <footer>
      <button on.click={links.decline()}>"Keep mine"</button>
      <button on.click={links.accept()}>"Use the link's"</button>
      <button class="primary" on.click={links.take_lesson()}>"Take the lesson"</button>
    </footer>
  </dialog.AlertDialog>
}

view Panels() {
  <tabs.Tabs
    id="panels"
    aria-label="Try the keyboard"
    items={Panel.all}
    selected={panels.open}
    on.select={pick_panel(value)}
  >
    view label(panel) { {panel.label} }
  </tabs.Tabs>
  <tabs.Panel id="panels" class="panel">
    match panels.open {
      :sample => <Sample/>
      :practice => <Practice/>
      :chart => <KeyChart/>
      :install => <Install/>
    }
  </tabs.Panel>
}
