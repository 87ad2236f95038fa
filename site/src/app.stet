// The page. Each screen is a view with an address. To add one, write it in a file of its own and
// import that file here.
import calls { CallError }
import site
import widgets/dialog
import ../../src/sheets
import ./layout { Layout }
import ./account_screen
import ./activities_screen
import ./desk_screen
import ./doubts
import ./library_screen
import ./people_screen
import ./practice_screen
import ./printer { BrowserPrinter, Printer }
import ./reset_screens
import ./rulings_screen
import ./sign_in { SignInForm }
import ./treatment_screen

const config = site.Config {}

with Printer = BrowserPrinter {}

// Whichever handler prints, it has just asked the server, and been given a sheet.
claim before Printer.print() { Server.sheets.make returned :ready(_) }
claim never uses Window.print except [Printer.print]

// The same goes for laying the sheet out for paper, which nothing prints without.
claim before printer.print_once() { Server.sheets.make returned :ready(_) }
claim never uses Printer.print except [printer.print_once]

// That press found its finishing time near the clock, or else got a yes.
claim before printer.print_once() {
  doubts.is_doubtful returned false or dialog.confirm returned true
}

// No screen's code keeps anything on the device. Stet keeps what's typed, unless a field says not
// to.
claim never uses Storage

// This takes a screen's place if there's no such address, or if a query that the screen awaits is
// refused.
view ErrorPage(error: CallError) at else in Layout {
  <div class="lobby stack">
    // If a session has just ended, the layout is already offering a sign-in.
    if error.kind is :signed_out and not Server.session_ended {
      <SignInForm/>
    } else {
      <h1>{error.message}</h1>
      <a href="/">"Go to the front desk"</a>
    }
  </div>
}
