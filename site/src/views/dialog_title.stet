import icons { Icon }

pub view DialogTitle(title: Str, on.close) {
  <div class="row">
    <h2>{title}</h2>
    <button class="ghost icon end" aria-label="Close" on.click={on.close()}>
      <Icon name={icons.x}/>
    </button>
  </div>
}
