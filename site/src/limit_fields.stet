// The limits on money and dates as form fields, which hosts and seekers both have.
import editing { Draft }
import ../../src/rows { Limits }
import ./wording { Passed }

pub view LimitFields(edit limits: Draft<Limits>, money_label: Str, date_label: Str) {
  <div class="card stack">
    <hgroup>
      <h2>"Your limits"</h2>
      <p>"These are dealbreakers too. Both are optional, and nobody else is shown them."</p>
    </hgroup>
    <div class="columns">
      <fieldset>
        <legend>"I couldn't live with"</legend>
        <label>
          <input type="checkbox" checked={edit @limits.is_money_marked}/>
          {money_label}
        </label>
      </fieldset>
      <div>
        <label>{date_label} <input type="date" value={edit @limits.need_by}/></label>
        if @limits.need_by.value() is some(day) { <Passed day={day}/> }
      </div>
    </div>
  </div>
}
