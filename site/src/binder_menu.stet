// What a commander can do to one binder.
import calls
import icons { Icon }
import messages
import widgets/menus { Menu, MenuItem }
import ../../src/binders
import ../../src/overview { Standing }
import ./binder_forms { CorrectionDialog, EditBinderDialog }

table Say      | text: Literal? {
  manage       | `Manage`
  edit_details | `Change its name or keeper`
  correct      | `Correct its record`
  retire       | `Retire it`
  reinstate    | `Put it back in use`
}

Say is translated

pub view BinderMenu(binder: Standing) {
  live decision = calls.deciding_on(binder.record)
  var is_editing = false
  var is_correcting = false

  <Menu class="screen-only">
    view label() { <Icon name={icons.settings_2}/>{say(:manage)} }
    <MenuItem on.click={@is_editing = true}>{say(:edit_details)}</MenuItem>
    <MenuItem on.click={@is_correcting = true}>{say(:correct)}</MenuItem>
    <MenuItem on.click={await Server.binders.set_retired(binder.id, not binder.is_retired)}>
      {if binder.is_retired { say(:reinstate) } else { say(:retire) }}
    </MenuItem>
  </Menu>
  if @is_editing {
    <EditBinderDialog binder={binder} on.close={@is_editing = false}/>
  }
  if @is_correcting {
    <CorrectionDialog
      record={binder.record}
      on.correct={await Server.binders.correct(@decision.seen, value.revision, value.reason)}
      on.close={@is_correcting = false}
    />
  }
}
