import ./queue_list { QueueList }

view Page() {
  <main><QueueList/></main>
}
