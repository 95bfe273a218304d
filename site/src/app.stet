// A step guide for a support agent who is handling several chats at once.
//
// rules/ has plain types and functions, with their claims. state/ keeps them in the browser, and
// views/ draws them.
import calls { CallError }
import ./state/clipboard { BrowserCopier, Copier }
import ./views/chime { Bell, BrowserBell }
import ./views/desk_screen
import ./views/editor_screen
import ./views/layout { Layout }
import ./views/library_screen
import ./views/shift_screen

with Bell = BrowserBell {}, Copier = BrowserCopier {}

// Nothing is copied but a reply that the desk has drafted and searched.
claim never uses Clipboard.write except [clipboard.write]
claim never uses Copier.write except [clipboard.write]

view NotFound(error: CallError) at else in Layout {
  <div class="empty">
    <h1>{error.message}</h1>
    <a href="/">"Back to the desk"</a>
  </div>
}
