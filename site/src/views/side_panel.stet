import ./checks { Checks }

pub view SidePanel() {
  <aside><Checks/></aside>
}
