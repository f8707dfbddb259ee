// A test can't see the browser's print dialog, so it's behind a port that a test can fake.

pub port Printer {
  print_page()
}

pub data BrowserPrinter {}

pub BrowserPrinter is Printer {
  fn print_page(self) {
    claim Window.print.calls.size == 1

    Window.print()
  }
}
