.cover {
  display: flex;
  flex: none;
  flex-direction: column;
  justify-content: space-between;
  width: 8em;
  height: 11.5em;
  padding: 1.3em 0.6em 0.9em 1.1em;
  overflow: hidden;
  border-radius: 2px 5px 5px 2px;
  background-image: linear-gradient(90deg, #0004, #fff2 4%, #0003 7%, transparent 10%);
  box-shadow: 0 0.3em 0.7em #0003;
  color: #fdf6e7;
  font-family: var(--font-heading);
  font-size: var(--cover-size, 0.75rem);
  line-height: 1.15;
  text-align: center;
  overflow-wrap: anywhere;
}

.title { max-height: 6.7em; padding-block: 0.4em; overflow: hidden; border-block: 1px solid #fdf6e788; font-weight: 600 }
.author { max-height: 2.3em; overflow: hidden; font-size: 0.75em }
