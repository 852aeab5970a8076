// What a dialog says once the record that it was opened for is gone.
import ./desk
import ./marks { Handle }

pub view GoneAlert(shown: Handle?) {
  if shown is some(record) and not desk.has(record) {
    <p class="alert danger" role="alert">{record.gone_message()}</p>
  }
}
