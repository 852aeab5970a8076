import ./card { Card }
import ./chart { Bar }
import ./desk
import ./queue_list { QueueList }
import ./review
import ./wall_chart { WallChart }

pub view QueueScreen() {
  <div class="screen">
    <QueueList/>
    <div class="stack work">
      <Card/>
      if review.judged is some(request) {
        <WallChart
          key={request.asked.first}
          rota={review.forecast.rota}
          bars={chart.bars(desk.plan).map(bar => highlight(bar))}
          from={request.asked.first}
          cover_title={
            if review.can_approve { "People to spare if you approve" } else { "People to spare" }
          }
        />
      }
    </div>
  </div>
}

fn highlight(bar: Bar) -> Bar {
  if bar.id == review.current?.id {
    return Bar { ..bar, span: review.selection else bar.span, kind: :judged }
  }

  if review.shut_out.has(bar.id) or review.squeezed.has(bar.id) {
    Bar { ..bar, kind: :shut }
  } else {
    bar
  }
}
