import ./desk
import ./views/account { AccountDrawer }
import ./views/masthead { Masthead }
import ./views/sheet { Sheet }
import ./views/waiting { Waiting }

view Page() {
  <div class="page light">
    <Masthead/>
    <main>
      <div class="desk">
        <Sheet day={desk.day}/>
        <aside><Waiting day={desk.day}/></aside>
      </div>
    </main>
    <AccountDrawer/>
  </div>
}
