// What can be done to a request from its row in the table.
import icons { Icon }
import widgets/dialog
import widgets/toasts
import ./date_change_form
import ./clicks { is_first_click }
import ./desk
import ./forecast_words { describe, describe_losses, describe_return, news_of_return }
import ./impact
import ./marks { Handle }
import ./request { Request }
import ./request_form
import ./review
import ./screens
import ./words

action withdraw(shown: Handle) {
  skip if running

  leave = describe(shown.number)
  detail = describe_return(impact.brought_back(desk.plan, shown.number))
    else "No declined request would fit as a result."
  if not await dialog.confirm("Withdraw {leave}?", detail: detail, accept: "Withdraw") { return }
  news = news_of_return(impact.brought_back(desk.plan, shown.number).size)
  desk.change_shown(shown, "Withdrew {leave}.{news}", (plan, id) => plan.withdraw(id))
}

action approve_rest(shown: Handle) {
  skip if running

  request = desk.request_of(shown) else return
  (leave, asked, member) = (describe(shown.number), request.asked, desk.plan.asker(request))
  var detail = describe_losses(impact.after_approving(desk.plan, shown.number, asked))
  if words.cancellation(member.profile.name, member.extra_days_in(asked)) is some(notice) {
    detail += " {notice}"
  }

  if not await dialog.confirm("Approve all of {leave}?", detail: detail, accept: "Approve") {
    return
  }

  today = desk.today()
  is_approved = desk.change_shown(
    shown,
    "Approved all of {leave}.",
    (plan, id) => plan.approve(id, asked, today),
  )

  if is_approved == false {
    toasts.show("The plan changed in another tab, and that no longer fits.", kind: :error)
  }
}

fn delete(shown: Handle) {
  done = "Deleted {describe(shown.number)}."
  desk.change_shown(shown, done, (plan, id) => plan.delete_request(id))
}

fn reopen(shown: Handle) {
  desk.change_shown(shown, "Reopened {describe(shown.number)}.", (plan, id) => plan.reopen(id))
}

pub view RequestButtons(id: Int, request: Request, on.find_stand_in) {
  leave = describe(id)

  <div class="row row-buttons" class.many={request.status is :approved(_)}>
    <Decisions id={id} request={request} leave={leave} on.find_stand_in={on.find_stand_in()}/>
    if request.status is :pending {
      <button
        class="ghost icon small"
        aria-label="Edit {leave}"
        data-tip="Edit"
        on.click={request_form.open_to_amend(id)}
      >
        <Icon name={icons.pencil}/>
      </button>
    }
    if request.status is not :approved(_) {
      <button
        class="ghost icon small"
        aria-label="Delete {leave}"
        data-tip="Delete"
        on.click={if is_first_click(event) { delete(desk.for_decision(id)) }}
      >
        <Icon name={icons.trash_2}/>
      </button>
    }
  </div>
}

view Decisions(id: Int, request: Request, leave: Str, on.find_stand_in) {
  match request.status {
    :pending => <button
      class="small"
      aria-label="Judge {leave}"
      on.click={
        review.open(id)
        screens.show(:queue)
      }
    >
      "Judge"
    </button>
    :approved(span) => {
      <button
        class="small"
        aria-label="Withdraw {leave}"
        on.click={withdraw(desk.for_decision(id))}
      >
        "Withdraw"
      </button>
      <button
        class="small"
        aria-label="Change dates of {leave}"
        on.click={date_change_form.open(id, span)}
      >
        "Change dates"
      </button>
      if span != request.asked and desk.plan.rota.fits(request.who, request.asked) {
        <button
          class="small"
          aria-label="Approve the rest of {leave}"
          on.click={approve_rest(desk.for_decision(id))}
        >
          "Approve the rest"
        </button>
      }
      if span != request.asked
          and desk.plan.rota.cover_blocks(desk.plan.asker(request), request.asked) {
        <button
          class="small"
          aria-label="Find a stand-in for {leave}"
          on.click={on.find_stand_in()}
        >
          "Find a stand-in"
        </button>
      }
    }
    :declined | :withdrawn => <button
      class="small"
      aria-label="Reopen {leave}"
      on.click={reopen(desk.for_decision(id))}
    >
      "Reopen"
    </button>
  }
}
