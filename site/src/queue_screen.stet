import ./card { Card }
import ./queue_list { QueueList }

pub view QueueScreen() {
  <div class="screen">
    <QueueList/>
    <div class="stack work"><Card/></div>
  </div>
}
