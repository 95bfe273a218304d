// The main screen: the open chats, and the guide for one of them.
import ../state/work
import ./chat_list { ChatList }
import ./chat_view { ChatView }
import ./layout { Layout }

view DeskScreen() at "/" in Layout {
  <div class="desk">
    <ChatList/>
    if work.current is some(chat) { <ChatView key={chat.id} chat={chat}/> }
  </div>
}
