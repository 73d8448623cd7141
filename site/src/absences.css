.alert {
  display: flex;
  flex-wrap: wrap;
  align-items: center;
  justify-content: space-between;
  gap: .5rem;
  overflow-wrap: anywhere;
}
.alert p { margin: 0 }
.alert button { max-width: 100%; white-space: normal }
