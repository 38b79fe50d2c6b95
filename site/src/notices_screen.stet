// Every announcement, with the planned pauses at the top.
import icons { Icon }
import ../../src/account
import ../../src/notices
import ./layout { Shell }
import ./notice_card { NoticeCard }

view NoticesScreen() at "/announcements" in Shell {
  live me = await Server.account.me()
  live announced = await Server.notices.list()
  live planned = @announced.filter(notice_card.is_planned).reversed()
  live earlier = @announced.filter(notice => not notice_card.is_planned(notice))

  <title>"Announcements"</title>
  <header>
    <hgroup>
      <h1>"Announcements"</h1>
      <p>"When the wallet will be paused. All times are Nairobi time."</p>
    </hgroup>
  </header>
  if not @me.rights.may_see_points {
    <p class="alert">"If you lead a team or plan pauses, ask an admin to give you that role."</p>
  }
  if @planned.is_empty() {
    <div class="empty"><Icon name={icons.calendar_check}/><p>"No pause is planned."</p></div>
  }
  for notice in @planned key "{notice.week} {notice.number}" {
    <NoticeCard notice={notice} may_call_off={@me.rights.may_announce}/>
  }
  if not @earlier.is_empty() {
    <section class="stack">
      <h2>"Earlier announcements"</h2>
      for notice in @earlier key "{notice.week} {notice.number}" { <NoticeCard notice={notice}/> }
    </section>
  }
}
