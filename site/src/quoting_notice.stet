// Stet's own notices quote what was typed, or what someone else has changed it to, as plain text.
import notices { Notice }
import ../../share/question { has_right_to_left }

// Draws one whose quote needs a direction of its own. For any other it draws nothing, and then Stet
// shows that as usual.
pub view QuotingNotice(notice: Notice) {
  (before, some(rest)) = notice.text.cut_text("“") else return
  quote = rest.cut_last_text("”").0

  if has_right_to_left(quote) {
    <div class="row">
      <p>"{before}“"<bdi>{quote}</bdi>{rest[quote.size..]}</p>
      <notices.Buttons notice={notice}/>
    </div>
  }
}
