pub fn faults_of(surface: Mesh) -> List<Fault> {
  _ = Division(surface) catch unsound { return unsound.faults }
  []
}
