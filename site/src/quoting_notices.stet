import notices { Notices }

pub view Probe(status: Bool) {
  <Notices field={if status { "" } else { "text" }} status={status} class="probe">
    view show(notice) {
      if notice.text.contains("“") {
        <p>
          "{notice.kind.name}|{notice.field else "-"}|{notice.label}|{notice.text}|{notice.quote}"
        </p>
        <notices.Buttons notice={notice}/>
      }
    }
  </Notices>
}
