// A step guide for a support agent who is handling several chats at once.
//
// rules/ has plain types and functions, with their claims. state/ keeps them in the browser, and
// views/ draws them.
import calls { CallError }
import ./views/desk_screen
import ./views/layout { Layout }

view NotFound(error: CallError) at else in Layout {
  <div class="empty">
    <h1>{error.message}</h1>
    <a href="/">"Back to the desk"</a>
  </div>
}
