import unicode
import widgets/toasts
import ../rules/plan { Name }

pub view NameField(label: Str, name: Text, on.rename: Name) {
  <label>
    {label}
    <input
      aria-label={label}
      autocomplete="off"
      value={name}
      on.change={on.rename(read_name(value) else return)}
    />
  </label>
}

// If the text won't do as a name, this tells the person why.
pub fn read_name(typed: Str) -> Name? {
  name = Name.of(unicode.trim(typed))
  if name is none {
    toasts.show("A name has 1 to {plan.max_name_length} characters.", kind: :warning)
  }

  name
}
