// The frame around every screen that needs an account.
import icons { Icon }
import router
import ../../src/account
import ../../src/navigation
import ./layout { Layout }

pub view Shell(children: view()) in Layout {
  live name = await Server.account.my_name()
  live waiting = await Server.navigation.waiting()

  task live { await Server.follow_changes() }

  <div class="shell side">
    <header>
      <a class="brand" href="/"><Icon name={icons.stamp}/>"Verification desk"</a>
      <nav>
        if @waiting.to_release is some(count) {
          <NavLink section="desk" count={count}><Icon name={icons.inbox}/>"Desk"</NavLink>
          <NavLink section="employees"><Icon name={icons.contact}/>"Employees"</NavLink>
          <NavLink section="copies"><Icon name={icons.archive}/>"Copies"</NavLink>
          <NavLink section="people"><Icon name={icons.key_round}/>"People"</NavLink>
        }
        if @waiting.to_choose is some(count) {
          <NavLink section="about-me" count={count}>
            <Icon name={icons.shield_check}/>"About me"
          </NavLink>
        }
        <NavLink section="requests"><Icon name={icons.send}/>"My requests"</NavLink>
      </nav>
      <div class="row who">
        <a href="/account">{@name}</a>
        <button class="ghost small" on.click={Server.sign_out("/")}>"Sign out"</button>
      </div>
    </header>
    <main class="flow">children()</main>
  </div>
}

view NavLink(section: Str, count: Int = 0, children: view()) {
  <a href="/{section}" aria-current={if router.segments().first() == section { "page" }}>
    children()
    if count > 0 { <span class="badge primary end">"{count}"</span> }
  </a>
}
