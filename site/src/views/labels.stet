import icons { Icon }
import ../desk
import ../rules/passage { Passage }
import ../rules/review { Stance }

pub view StanceIcon(stance: Stance) {
  match stance {
    :support => <Icon name={icons.thumbs_up}/>
    :object => <Icon name={icons.thumbs_down}/>
    :comment => <Icon name={icons.message_circle}/>
  }
}

// A passage's labels, as tags that follow it in the text.
pub view Tags(passage: Passage) {
  for label in desk.decided.labels_of(passage) key label.issue {
    name = desk.decided.issues.get(label.issue) else continue
    <span class="tag stance-{label.stance.name}">
      <StanceIcon stance={label.stance}/>
      <span><span class="sr-only">"{label.stance.verb}: "</span>{name}</span>
    </span>
  }
}
