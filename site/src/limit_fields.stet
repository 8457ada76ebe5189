// The limits on money and dates as form fields, which hosts and seekers both have.
import editing { Draft }
import ../../share/questions { Subject }
import ../../src/rows { Limits }
import ./dealbreaker_wording { date_label, money_label }
import ./wording { Passed }

pub view LimitFields(edit limits: Draft<Limits>, owner: Subject) {
  <div class="card stack">
    <hgroup>
      <h2>"Your limits"</h2>
      <p>"These are dealbreakers too. Both are optional, and nobody else is shown them."</p>
    </hgroup>
    <div class="columns">
      <fieldset>
        <legend>"I couldn't live with"</legend>
        <label>
          <input type="checkbox" checked={edit @limits.is_money_marked}/>
          {money_label(owner)}
        </label>
      </fieldset>
      <div>
        <label>{date_label(owner)} <input type="date" value={edit @limits.need_by}/></label>
        if @limits.need_by.value() is some(day) { <Passed day={day}/> }
      </div>
    </div>
  </div>
}
