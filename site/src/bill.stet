// What a commission costs, line by line, and how much of that has been paid.
import ../../share/stages { Stage }
import ../../src/commissions { Details }
import ../../src/payments { Amount }
import ./dialogs { FormDialog }
import ./form_fields { Field }
import ./money { dollars }
import ./quote_view { reopened_text }
import ./receipt { Line }
import ./typed { isolated }
import ./watches { commission_watch }

pub view Bill(details: Details, watch: commission_watch) {
  live summary = details.summary
  live left = @summary.total - @summary.paid
  live has_ended = @summary.phase is :declined | :canceled

  <div class="card stack bill">
    <h2>"The bill"</h2>
    <dl class="receipt">
      for stage in Stage.all key stage {
        if details.left_off == stage {
          <Line label={stage.title} amount="left off" class="muted"/>
        } else if not @has_ended or stage.is_among_first(@summary.finished) {
          <Line label={stage.title} amount={dollars(details.animation.stage_price(stage))}/>
        }
      }
      for i, quote in details.changes key i {
        if not quote.reopened().is_empty() {
          <Line
            label="Redo of {reopened_text(quote)}"
            amount={dollars(quote.redo_charge())}
            class="redo"
          />
        }
      }
      <Line label="Total" amount={dollars(@summary.total)} class="total"/>
      <Line label="Paid" amount={dollars(@summary.paid)} class="muted"/>
      <Line
        label={if @left < 0 { "Overpaid by" } else { "Left to pay" }}
        amount={dollars(@left.abs())}
      />
    </dl>
    if details.left_off is some(stage) {
      <small class="muted">
        "{stage.title} was left off the bill, since it wasn't approved, and the animator canceled less than 7 days after marking it done."
      </small>
    }
    if details.may.has(:record_payment) { <PaymentButton details={details} watch={watch}/> }
  </div>
}

view PaymentButton(details: Details, watch: commission_watch) {
  var is_open = false

  <button
    on.click={
      watch.catch_up(:record_payment)
      @is_open = true
    }
  >
    "Record a payment"
  </button>
  if @is_open {
    <PaymentDialog details={details} watch={watch} on.close={@is_open = false}/>
  }
}

view PaymentDialog(details: Details, watch: commission_watch, on.close) {
  live summary = details.summary

  fn record(amount: Amount, is_refund: Bool) {
    await watch.press(
      :record_payment,
      seen => await Server.payments.record(seen, amount, is_refund),
    )
    on.close()
  }

  <FormDialog
    title="Record a payment"
    accept="Record"
    on.submit={await record(form)}
    on.close={on.close()}
  >
    view lead() {
      <p class="muted">
        "So far, {isolated(@summary.client)} has paid {dollars(@summary.paid)} of {dollars(@summary.total)}."
      </p>
    }
    <Field label="Amount in dollars" name="amount" inputmode="decimal" required autofocus/>
    <label>
      <input type="checkbox" name="is_refund"/> "This is a refund, or corrects a mistake"
    </label>
  </FormDialog>
}
