import ./card { Card }
import ./chart { Bar }
import ./days { Day }
import ./desk
import ./nothing_waiting { NothingWaiting }
import ./queue_list { QueueList }
import ./review
import ./wall_chart { WallChart }

pub view QueueScreen() {
  if review.judged is some(request) {
    <Judging from={request.asked.first}/>
  } else {
    <NothingWaiting/>
  }
}

view Judging(from: Day) {
  <div class="screen">
    <QueueList/>
    <div class="stack work">
      <Card/>
      <WallChart
        rota={review.forecast.rota}
        bars={chart.bars(desk.plan).map(bar => highlight(bar))}
        from={from}
        cover_title="People to spare{if review.can_approve { " if you approve" } else { "" }}"
      />
    </div>
  </div>
}

fn highlight(bar: Bar) -> Bar {
  id = bar.id else return bar
  if id == review.current?.id {
    return Bar { ..bar, span: review.selection else bar.span, kind: :judged }
  }

  if review.shut_out.has(id) or review.squeezed.has(id) { Bar { ..bar, kind: :shut } } else { bar }
}
