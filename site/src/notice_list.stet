// News about a resident's loads, which stays until they've read it.
import icons { Icon }
import ../../src/notices { ShownNotice }

pub view NoticeList(unread: List<ShownNotice>) {
  for notice in unread {
    <div class="alert warning news" role="status">
      <Icon name={icons.bell}/>
      <p>{notice.text}</p>
      <button class="small" on.click={await Server.notices.dismiss(notice.id)}>"Got it"</button>
    </div>
  }
}
