// How to install a layout file, switch to it and back, and remove it.
import ../install/names { Name }

pub view WindowsSteps(name: Name) {
  <section class="instructions">
    <h3>"Install it"</h3>
    <ol>
      <li>
        "Get "<b>"Microsoft Keyboard Layout Creator 1.4"</b>
        ", which is free from Microsoft. It needs .NET Framework 3.5."
      </li>
      <li>"In it, choose "<b>"File › Load Source File"</b>", and open your download."</li>
      <li>
        "Choose "<b>"Project › Build DLL and Setup Package"</b>". You can ignore its warnings."
      </li>
      <li>
        "Open the folder that it makes, "<b>{name.windows_id()}</b>", and run "<b>"setup.exe"</b>
        " as an administrator."
      </li>
      <li>"Restart your computer."</li>
    </ol>
  </section>
  <section class="instructions">
    <h3>"Switch to it and back"</h3>
    <ol>
      <li>"Hold the Windows key, and press Space until you reach "<b>{name.title()}</b>"."</li>
      <li>"Do the same to go back to your old keyboard."</li>
    </ol>
  </section>
  <section class="instructions">
    <h3>"Remove it"</h3>
    <ol>
      <li>"Switch to your old keyboard."</li>
      <li>"In "<b>"Settings › Apps"</b>", find "<b>{name.title()}</b>", and uninstall it."</li>
    </ol>
    <BeforeChanging/>
  </section>
}

pub view MacSteps(name: Name) {
  <section class="instructions">
    <h3>"Install it"</h3>
    <ol>
      <li>
        "In the Finder, choose "<b>"Go › Go to Folder"</b>", and enter "
        <b>"~/Library/Keyboard Layouts"</b>"."
      </li>
      <li>"Move your download into that folder."</li>
      <li>"Log out, and log in again."</li>
      <li>"Open "<b>"System Settings › Keyboard › Input Sources › Edit"</b>"."</li>
      <li>"Click "<b>"+"</b>", and add "<b>{name.title()}</b>", which is under Others."</li>
    </ol>
  </section>
  <section class="instructions">
    <h3>"Switch to it and back"</h3>
    <ol>
      <li>"Click the input menu in the menu bar, and choose "<b>{name.title()}</b>"."</li>
      <li>"Choose your old keyboard there to go back."</li>
    </ol>
  </section>
  <section class="instructions">
    <h3>"Remove it"</h3>
    <ol>
      <li>"In Input Sources, select it, and click "<b>"−"</b>"."</li>
      <li>"Move its file from Keyboard Layouts to the Trash."</li>
      <li>"Log out, and log in again."</li>
    </ol>
    <BeforeChanging/>
  </section>
}

// The new file would have the same name and identifier as the old.
view BeforeChanging() {
  <p class="footnote">
    "If you change your letters or move a key, remove the layout before you install it again."
  </p>
}
