// Small views that several screens use.
import avatar { Avatar }
import icons { Icon }

pub view BackLink(children: view(), ...a) {
  <a class="back" ...><Icon name={icons.arrow_left}/>children()</a>
}

pub view NameTag(name: Str) {
  <span class="name-tag">
    <Avatar name={name} aria-hidden="true"/><span class="name">{name}</span>
  </span>
}
