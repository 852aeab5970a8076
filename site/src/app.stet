import ./queue_screen { QueueScreen }

view Page() {
  <main><QueueScreen/></main>
}
