// The main screen: the open chats, and the guide for one of them.
import ../state/work
import ./chat_list { ChatList }
import ./chat_view { ChatView }
import ./layout { Layout }
import ./welcome { Welcome }

view DeskScreen() at "/" in Layout {
  if work.current is some(chat) {
    <div class="desk">
      <ChatList/>
      <ChatView key={chat.id} chat={chat}/>
    </div>
  } else {
    <Welcome/>
  }
}
