// Adds a new language's letters to a student's own keyboard, and shows what that disturbs.
import widgets/toasts
import widgets/tooltips
import ./views/board { Board, ColorKey }
import ./views/method_picker { MethodPicker }
import ./views/pickers { KeyboardPicker, LetterPicker }
import ./views/sample { Sample }

view Page() {
  <div class="app">
    <header class="masthead">
      <span class="logo" aria-hidden="true">"é"</span>
      <hgroup>
        <h1>"Accent Keyboard Chooser"</h1>
        <p>"Add a new language's letters to the keys that you know, and see what it disturbs."</p>
      </hgroup>
    </header>
    <aside class="steps" aria-label="Your choices">
      <KeyboardPicker/>
      <LetterPicker/>
      <MethodPicker/>
    </aside>
    <main class="workbench">
      <Board/>
      <ColorKey/>
      <div class="panel"><Sample/></div>
    </main>
    <tooltips.Tooltips/>
    <toasts.ToastList/>
  </div>
}
